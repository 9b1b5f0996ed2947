test "a trail keeps the last 200 steps in order, and knows if there were more" {
  count = each(0, 1, 199, 200, 201, 1000)
  all = List.filled_by(count, began => Step { began, caller: 0, on: 0, access: :unlock })
  var trail = Trail.new()
  for step in all { trail.add(step) }

  expect trail.latest == all.last_items(200)
  expect trail.is_cut == (count > 200)
}

stet 55 sha384:26ddffcae810c9e652173bd82c143449b901fbec22662ef3d37be99e9c436ea6b13803723d2f2c6d0cbd96cded67af8a

// All that this program may access. If its code needs more, stet check says what to add.
limits src/main.stet
  may read args
  // A student's module has to go through src/kernel, where every access can be preempted. It can't
  // reach the grader's own state, or borrow the course's module. A line that names a port only
  // limits calls of it, and one that names its file also limits who may provide it.
  only src/driver, src/kernel, src/reference may use src/memory.stet
  only src/containment, src/driver, src/kernel, src/scheduler, src/stress may use src/scheduler.Turns
  only src/containment, src/driver, src/kernel, src/reference, src/stress may use src/scheduler.stet
  only src/driver, src/kernel, src/retrace, src/stress may use src/history.stet
  only src/driver, src/stress, src/vetting may use src/containment.stet
  only src/retrace, src/stress may use src/driver.stet
  only src/driver, src/setup may use src/setup.Setup.prepare
  only src/stress may use src/capacity.has_room_for_calls
  only src/report, src/vetting may use src/report.panic_text
  only src/grade, src/shrink may use src/stress.run
  only src/grade may use src/retrace.stet
  only src/grade may use src/shrink.stet
  only src/main may use src/grade.stet, src/vetting.stet
  only src/main, src/flawed may use src/reference.stet
  only src/main may use src/flawed.stet
  only src/capacity, src/containment, src/grade, src/retrace, src/scheduler, src/shrink may use tasks

#!/bin/sh
# Tries mistakes in each place where a module can have code outside its six calls. The module has to
# fail with a report, or else not build.
. "$(dirname "$0")/helpers.sh"

printf 'threads 2\ncaps 1\nseeds 1-3\n' > plan
grade() { STET_MEMORY=${memory:-512M} timeout 20 ./grader plan "$@"; }

# Takes what to put in place of the worked solution's record, which calls `check`, and that
# function's body.
write_record() {
  write_module 'pub data Student {}' "$(printf '%b' "$1")" "fn check(n: u64) -> Bool { $2 }"
}

panics='if n > 0 { panic("no") } else { true }'
loops='var odd = n; while odd != 0 { odd = odd *% 3 +% 2 }; true'
recurses='n == 0 or (check(n *% 3 +% 2) != check(n *% 5 +% 2))'
allocates='List.filled(Int(n) << 40, n)[Int(n)] == 1'
hoards='List.filled_by(1000, index => List.filled(100_000, index))[Int(n)][2] == 1'

# The `where` on the record is only tried as the grader runs. This takes a body for `check`, and
# what the report has to say of it.
expect_reported() {
  write_record "$record" "$1"
  build
  expect 1 "^FAILED: the check on the module's fields $2, so the module wasn't run\.$" grade
}

at='panicked at src/student\.stet:[0-9]+'
for record in 'pub data Student { n: u64 = 1 } where check(n)' \
  'pub data Student { all: List<u64> = [1, 2, 3] } where check(all[0])'; do
  write_record "$record" 'n == 1'
  build
  expect 0 '^PASSED: 3 runs' grade

  expect_reported 'n != 1' 'was false'
  expect_reported "$loops" 'kept computing'
  expect_reported "$recurses" 'panicked at .*: Depth'
  expect_reported "$panics" "$at: no"
  expect_reported 'List.filled(1, true)[Int(n)]' "$at: Index"

  # There's nothing to shrink and no steps, and the course's own module is still graded.
  mv out plain
  expect 1 '^FAILED' grade --shrink --steps
  diff plain out
  expect 0 '^PASSED: 3 runs' grade --reference

  # A `where` that fails inside the check is a panic of the module's own, with its place.
  expect_reported 'Ordinary(Int(n) + 50) > 0' "$at: Where"
  expect_reported "$allocates" 'used too much memory'
  expect_reported "$hoards" 'used too much memory'

  # It isn't blamed if the grader has less room than a module is allowed.
  (memory=32M; expect 3 'no grade, since a run was stopped: the work ran out of memory' grade)
done

# The compiler may try the other places itself. Its refusal has to be for the place or the mistake,
# and not for a slip in this script.
refusals='const-not-computable|literal-range|out-of-memory|impure-contract|private-field'
while read -r record; do
  for mistake in "$panics" "$loops" "$recurses" "$allocates"; do
    echo "$record: $mistake"
    write_record "$record" "$mistake"
    if try_build; then
      expect 1 '^FAILED' grade
    else
      grep -qE "error: ($refusals)" out || fail "$(cat out)"
    fi
  done
done <<'END'
pub data Student { n: Checked = 1 }\npub type Checked = u64 where check(it)
pub data Student { inner: Inner = Inner {} }\npub data Inner { n: u64 = 1 } where check(n)
pub data Student { is_on: Bool = check(1) }
pub data Student { is_on: Bool = setting }\nconst setting = check(1)
pub unique data Student { n: u64 = 1 } cleanup check(n)
pub data Student { guard: Guard = Guard { n: 1 } }\npub unique type Guard { n: u64 } cleanup check(n)
pub data Student {}\nshared port Own = Flag { get }\ndefault Own = Flag { is_on: check(1) }\ntype Flag { is_on: Bool }\nfn Flag.get(self) -> Bool { @is_on }
END

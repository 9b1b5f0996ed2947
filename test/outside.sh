#!/bin/sh
# Tries each kind of mistake in each place where a module can have code outside its six calls. The
# module has to fail with a report, or else not build.
set -eu

project=$(dirname "$0")/..
cp -R "$project/package.stet" "$project/src" .
printf 'threads 2\ncaps 1\nseeds 1\n' > plan

# Each line takes the place of the worked solution's record.
cat > places <<'END'
pub data Student { n: u64 = 1 } where wrong(n)
pub data Student { n: Checked = 1 }\npub type Checked = u64 where wrong(it)
pub data Student { inner: Inner = Inner {} }\npub data Inner { n: u64 = 1 } where wrong(n)
pub data Student { is_on: Bool = wrong(1) }
pub data Student { is_on: Bool = setting }\nconst setting = wrong(1)
pub unique data Student { n: u64 = 1 } cleanup wrong(n)
pub data Student { guard: Guard = Guard { n: 1 } }\npub unique type Guard { n: u64 } cleanup wrong(n)
pub data Student {}\nshared port Own = Flag { get }\ndefault Own = Flag { is_on: wrong(1) }\ntype Flag { is_on: Bool }\nfn Flag.get(self) -> Bool { @is_on }
END

# Each line is the body of `wrong`.
cat > mistakes <<'END'
if n > 0 { panic("no") } else { true }
var odd = n; while odd != 0 { odd = odd *% 3 +% 2 }; true
n == 0 or (wrong(n *% 3 +% 2) != wrong(n *% 5 +% 2))
List.filled(Int(n) << 40, n)[Int(n)] == 1
END

# Takes a place and the body of `wrong`.
build() {
  awk -v place="$1" '/^pub data Student/ { print place; next } { print }' \
    "$project/src/student.stet" > src/student.stet
  printf '\nfn wrong(n: u64) -> Bool { %s }\n' "$2" >> src/student.stet
  stet build --dev -o grader > out 2>&1 < /dev/null
}

refusals='const-not-computable|literal-range|out-of-memory|impure-contract|private-field'
failures=0
while read -r place; do
  while read -r mistake; do
    if build "$place" "$mistake"; then
      code=0
      STET_MEMORY=512M timeout 20 ./grader plan > out 2> err || code=$?
      [ "$code" = 1 ] && grep -q '^FAILED' out && continue
      echo "exit code $code: $place: $mistake"
    else
      # The refusal has to be for the place or the mistake, and not for a slip in this script.
      grep -qE "error: ($refusals)" out && continue
      echo "$place: $mistake: $(cat out)"
    fi
    failures=$((failures + 1))
  done < mistakes
done < places
test "$failures" = 0

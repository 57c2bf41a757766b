#!/bin/sh
# Runs the built program on the examples, and checks that README.md shows what it really prints.
set -eu
project=$(dirname "$0")/..

"$PROGRAM" "$project/examples/harbor.street" > out
"$PROGRAM" "$project/examples/harbor_week.street" >> out
"$PROGRAM" "$project/examples/harbor.street" --from 7:15 --to 8:30 >> out
sed -n '/^```output$/,/^```$/p' "$project/README.md" | grep -v '^```' > shown
test -s shown
if grep -vxFf out shown; then
  echo "README.md has those lines, but the program didn't print them"
  exit 1
fi

"$PROGRAM" "$project/examples/harbor.street" --draw "Whole avenue" | grep -qx "Whole avenue"

# These are the figures in README.md's advice for a meeting.
"$PROGRAM" "$project/examples/harbor.street" --from 7:50 > out
grep -Eq "^ +2  Stop short of the bridge .* 252$" out
"$PROGRAM" "$project/examples/harbor.street" --to 8:00 > out
grep -Eq "^ +2  Stop short of the bridge .* 194$" out

{
  cat "$project/examples/harbor.street"
  seq 0 3 87 | sed 's/.*/day Late by &: shift & s/'
} > shifted
"$PROGRAM" shifted > out
grep -Eq "^ +1  Both ends .* 1,098 +777  30 of 30$" out

"$PROGRAM" "$project/examples/near_capacity.street" > out
grep -Eq "^ +1  Shorter +0 +0 +0$" out
grep -Eq "^ +2  Longer +-149 +4,883 +-5,032$" out
"$PROGRAM" "$project/examples/close_signals.street" > out
grep -qx "No bus lane  1:09  1:24  -" out

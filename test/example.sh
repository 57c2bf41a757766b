#!/bin/sh
# Runs the built program on the examples, and checks that README.md shows what it really prints.
set -eu
project=$(dirname "$0")/..

"$PROGRAM" "$project/examples/harbor.street" > out
"$PROGRAM" "$project/examples/harbor_week.street" >> out
"$PROGRAM" "$project/examples/harbor.street" --from 7:15 --to 8:30 >> out
sed -n '/^```output$/,/^```$/p' "$project/README.md" | grep -v '^```' > shown
test -s shown
if grep -vxFf out shown; then
  echo "README.md has those lines, but the program didn't print them"
  exit 1
fi

"$PROGRAM" "$project/examples/harbor.street" --draw "Whole avenue" | grep -qx "Whole avenue"

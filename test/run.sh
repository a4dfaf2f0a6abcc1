#!/bin/sh
# Runs the built program, $PROGRAM, on the examples.
set -eu

examples=$(cd "$(dirname "$0")/../examples" && pwd)
scratch=$(mktemp -d)
trap 'rm -rf "$scratch"' EXIT
cd "$scratch"

for name in catch-up two-orders; do
  "$PROGRAM" "$examples/policy.json" "$examples/$name.json" > out
  diff "$examples/$name.txt" out
done

code=0
"$PROGRAM" "$examples/policy.json" "$examples/catch-up.json" > /dev/full 2> err || code=$?
test "$code" = 3
grep -q 'the output is incomplete' err

# A warning changes neither the report nor the exit code, even if it can't be written.
grep -v booked_as "$examples/two-orders.json" > unbooked.json
"$PROGRAM" "$examples/policy.json" unbooked.json > out 2> err
diff "$examples/two-orders.txt" out
grep -q '"Pump order".*"booked_as": "separate_contract"' err
"$PROGRAM" "$examples/policy.json" unbooked.json > out 2> /dev/full
diff "$examples/two-orders.txt" out

# README.md opens with the first example's case file, the policy and the report, just as they are.
awk '/^```/ { fences++; next } fences % 2 && fences < 6' "$examples/../README.md" > shown
cat "$examples/catch-up.json" "$examples/policy.json" "$examples/catch-up.txt" | diff - shown

#!/bin/sh
# Runs the built program, $PROGRAM, on the examples.
set -eu

examples=$(cd "$(dirname "$0")/../examples" && pwd)
scratch=$(mktemp -d)
trap 'rm -rf "$scratch"' EXIT
cd "$scratch"

for name in catch-up two-orders; do
  "$PROGRAM" "$examples/policy.json" "$examples/$name.json" > out
  diff "$examples/$name.txt" out
done

code=0
"$PROGRAM" "$examples/policy.json" "$examples/catch-up.json" > /dev/full 2> err || code=$?
test "$code" = 3
grep -q 'the output is incomplete' err

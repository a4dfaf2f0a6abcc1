#!/bin/sh
# Adds the library to a new project, as README.md says to, and runs the demo there.
set -eu

library=$(cd "$(dirname "$0")/.." && pwd)
scratch=$(mktemp -d)
trap 'rm -rf "$scratch"' EXIT
cd "$scratch"

stet new . tool empty
stet add "$library" acme/revenue
sed 's|^import revenue|import acme/revenue|' "$library/examples/demo.stet" > src/main.stet
stet run > printed
grep -qx '2026-03 100.00' printed
grep -qx '2026-04 110.00' printed

#!/bin/sh
# Runs the example in README.md as it's shown, but on a free port.
set -eu

project=$(cd "$(dirname "$0")/.." && pwd)
mkdir out
ln -s "$PROGRAM" out/reclaimer
ln -s "$project/demo" demo
sed -n '/^```sh$/,/^```$/p' "$project/README.md" | sed '/^```/d; s/8470/$PORT/g' > example.sh

TMPDIR=$PWD sh -e example.sh > printed 2>&1
cat printed
if grep -q "connection refused" printed; then exit 1; fi
grep -q "ann-1  parked, which freed 1 sim" printed
grep -q "bob-1  parked, which freed 1 wave" printed
grep -q "ann-1 is running again" printed
grep -q "Sessions parked: 2" printed

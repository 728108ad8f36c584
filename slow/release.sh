#!/bin/sh
# Runs the first step of README.md's "Putting it online" in a clean copy of what's committed. It
# takes several minutes, so the gate leaves it out.
set -eu
copy=$(mktemp -d)
trap 'rm -rf "$copy"' EXIT
git clone --quiet "$(dirname "$0")/.." "$copy"
cd "$copy"
first_step=$(sed -n 's/^For a hosting service, run `\([^`]*\)`.*/\1/p' README.md)
echo "$first_step"
$first_step
test -x out/main

#!/bin/sh
# Checks README.md's figure for the stack that it takes to build the deepest function. It needs a
# build of its own, since tests and development builds get more stack than they ask for.
set -eu
mebibytes=$(sed -n 's/.*Building the deepest function takes up to \([0-9]*\) MiB.*/\1/p' README.md)
folder=$(mktemp -d)
trap 'rm -rf "$folder"' EXIT

stet build test/hosts/deepest.stet --stack $((${mebibytes:?README.md gives no figure} << 20)) \
  -o "$folder/deepest"
"$folder/deepest"

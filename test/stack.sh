#!/bin/sh
# Checks README.md's figure for the stack that it takes to build the deepest function. It needs an
# ordinary build, since tests and development builds get more stack than they ask for.
set -eu
mebibytes=$(sed -n 's/.*Building the deepest function takes up to \([0-9]*\) MiB.*/\1/p' README.md)
folder=$(mktemp -d)
trap 'rm -rf "$folder"' EXIT

# The package's frames are compiled anew for each host, and can be an eighth larger in one than in
# another. So this one has to leave a quarter of the figure to spare. Asking for less than about
# 6 MiB would test no more, since no program gets less.
stack=$(((${mebibytes:?README.md gives no figure} << 20) * 3 / 4))
stet build tests/deepest.stet --stack "$stack" -o "$folder/deepest"
"$folder/deepest"

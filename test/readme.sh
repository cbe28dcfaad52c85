#!/bin/sh
# Runs each of README.md's examples as a new user would, and compares what it prints with the output
# that's shown after it.
set -eu
package=$PWD
project=$(mktemp -d)
trap 'rm -rf "$project"' EXIT
cd "$project"
stet new . tool empty
stet add "$package" local/namedcalls

awk '
  /^```stet$/ { count += 1; file = "example" count ".source"; next }
  /^```text$/ { file = "example" count ".output"; next }
  /^```$/ { file = "" }
  file != "" { print > file }
' "$package/README.md"

for example in example*.source; do
  cp "$example" src/main.stet
  stet run > printed
  diff "${example%.source}.output" printed
done

#!/bin/sh
# Runs each of README.md's examples in a new project, and compares what it prints with the text that
# follows it there.
set -e
package=$PWD
folder=$(mktemp -d)
trap 'rm -r "$folder"' EXIT
awk -v folder="$folder" '
  /^```stet$/ { count += 1; file = folder "/" count ".stet"; next }
  /^```text$/ { file = folder "/" count ".expected"; next }
  /^```/ { file = "" }
  file { print > file }
' README.md

stet new "$folder/app" tool empty
cd "$folder/app"
stet add "$package" stadium/scoreboard_shadow
rm -f src/main.tests
for example in "$folder"/*.stet; do
  cp "$example" src/main.stet
  stet run src/main.stet > "$folder/printed"
  diff "${example%.stet}.expected" "$folder/printed"
done

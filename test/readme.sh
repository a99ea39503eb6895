#!/bin/sh
# Releases each of README.md's examples as it's printed there, and expects the lines below it.
. test/user/project.sh

# Example N goes in N.stet, and its output in N.text.
mkdir "$folder/examples"
awk -v to="$folder/examples" '
  /^```/ { kind = substr($0, 4); if (kind == "stet") number++; next }
  kind != "" { print > (to "/" number "." kind) }
' README.md

for example in "$folder"/examples/*.stet; do
  output=$(cat "${example%.stet}.text")
  released_prints "example_$(basename "$example" .stet)" "$output" < "$example"
done

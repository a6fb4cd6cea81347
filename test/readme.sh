#!/bin/sh
# Runs each example of README.md in a new project, as a user would, and compares what it prints with
# the block that follows it.
set -eu
package=$PWD
project=$(mktemp -d)
trap 'rm -rf "$project"' EXIT
cd "$project"
cp "$package/package.stet" .
stet add "$package" local/completion

awk '
  /^```stet$/ { count += 1; file = "example" count ".stet"; next }
  /^```text$/ { file = "example" count ".txt"; next }
  /^```/ { file = "" }
  file != "" { print > file }
' "$package/README.md"

for example in example*.stet; do
  printed=$(stet run "$example")
  printf '%s\n' "$printed" | diff -u "${example%.stet}.txt" -
done

#!/bin/sh
# Runs each program in README.md as a user would, and compares what it prints with the text below it.
set -eu
package=$PWD
work=$(mktemp -d)
trap 'rm -rf "$work"' EXIT
cd "$work"

awk '
  /^```stet$/ { count += 1; file = "example" count ".stet"; next }
  /^```text$/ { file = "example" count ".shown"; next }
  /^```$/ { file = ""; next }
  file { print > file }
' "$package/README.md"

head -n 1 "$package/package.stet" > package.stet
stet add "$package" local/motion
for example in example*.stet; do
  stet run "$example" > printed
  diff "${example%.stet}.shown" printed
done

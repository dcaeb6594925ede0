#!/bin/sh
# Runs each of README.md's examples in a user's own project, and checks that it prints what's shown.
set -eu

package=$PWD
scratch=$(mktemp -d)
trap 'rm -rf "$scratch"' EXIT
cd "$scratch"

# Each block of Stet is followed by a block of its output.
awk '
  /^```stet$/ { count += 1; file = count ".stet"; next }
  /^```text$/ { file = count ".txt"; next }
  /^```$/ { file = ""; next }
  file != "" { print > file }
' "$package/README.md"

stet new user tool empty
cd user
stet add "$package" local/partways

for example in ../*.stet; do
  cp "$example" src/main.stet
  stet run > ../printed
  diff "${example%.stet}.txt" ../printed
done

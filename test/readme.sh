#!/bin/sh
# Runs each of README.md's examples in a user's project. It has to print what its comments say.
set -eu

package=$PWD
project=$(mktemp -d)
trap 'rm -rf "$project"' EXIT
cd "$project"
cp "$package/package.stet" .
stet add "$package" local/derivations

awk '/^```$/ { file = "" } file { print >file } /^```stet$/ { file = "example_" ++count ".stet" }' \
  "$package/README.md"

for example in example_*.stet; do
  stet run "$example" >printed
  sed -n 's|.*Console\.print(.*)  // ||p' "$example" | diff - printed
done

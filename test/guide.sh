#!/bin/sh
# Runs each of README.md's examples as it's shown, and checks that it prints what README.md says.

set -eu

rm -rf tmp/guide
mkdir -p tmp/guide
sed 's|^import local/cascade|import cascade|' README.md | awk -v folder=tmp/guide -f test/examples.awk
grep -q 'tree = saved' tmp/guide/*.stet || { echo "README.md has no example of undo"; exit 1; }

for example in tmp/guide/*.stet; do
  stet run "$example" > tmp/guide/printed
  diff "${example%.stet}.txt" tmp/guide/printed
done

#!/bin/sh
# Checks that a new program which adds the package can be released at the first try. The package's
# own proofs and release can't show that. Run it from the package's top. It takes several minutes.

set -eu

package=$(pwd)
scratch=$(mktemp -d)
trap 'rm -rf "$scratch"' EXIT

stet new "$scratch/program" tool empty > /dev/null
cd "$scratch/program"
stet add "$package" local/cascade

# A release only looks at the calls that a program makes, and at each type of value that it makes
# them with. proved.stet has all the calls, and once it's copied, its types are the program's own.
echo "Releasing a program that makes every call"
for method in $(sed -n 's/^pub fn Tree\.\([a-z_]*\).*/\1/p' "$package/cascade.stet"); do
  grep -q "\.$method(" "$package/proved.stet" || { echo "proved.stet lacks $method"; exit 1; }
done

sed 's|^import \./cascade|import local/cascade|' "$package/proved.stet" > src/calls.stet
cat > src/main.stet <<'END'
import local/cascade { Node, Rule, Tree, quote, root }
import ./calls { Call, Font, Paint }

fn main() {
  show(7, calls.with_ints)
  show("red", calls.with_texts)
  show(0.5, calls.with_floats)
  show(Paint.solid(9), calls.with_variants)
  show(Font { size: 1.5, features: Map() }, calls.with_records)
}

fn show<V: Owned + Copy + Equal, E>(value: V, make: fn(edit Tree<V>, Call<V>) fails E) {
  var tree = Tree<V>.new(Node { kind: "my window" }, ["base"])
  make(edit tree, :add_rule(Rule("base", quote("my window"), [("look", value)])))
  Console.print("{tree.value(root, "look") == value}")
}
END

# A user's machine has none of this one's proofs in its cache.
stet release --fresh
out/main > printed
printf 'true\n%.0s' 1 2 3 4 5 | diff - printed

mkdir "$scratch/guide"
awk -v folder="$scratch/guide" -f "$package/test/examples.awk" "$package/README.md"
for example in "$scratch"/guide/*.stet; do
  echo "Releasing README.md's example $(basename "$example" .stet)"
  cp "$example" src/main.stet
  stet release
  out/main > printed
  diff "${example%.stet}.txt" printed
done

echo "release.sh: passed."

#!/bin/sh
# Checks that a new program which adds the package can be released at the first try. The package's
# own proofs and release can't show that. Run it from the package's top. It takes several minutes.

set -eu

package=$(pwd)
scratch=$(mktemp -d)
trap 'rm -rf "$scratch"' EXIT

stet new "$scratch/program" tool empty > /dev/null
cd "$scratch/program"
stet add "$package" local/cascade

echo "Releasing the guide's first example"
awk '/^```/ { if (inside) exit; inside = 1; next } inside' "$package/README.md" > src/main.stet
stet release
out/main > printed
diff - printed <<END
black
button: color is now red
label: color is now red
red beat black (inherited)
END

echo "release.sh: passed."

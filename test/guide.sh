#!/bin/sh
# Runs the guide's example of undo as it's shown, and checks what it says that the screen has.

set -eu

mkdir -p tmp/guide
sed -n '/^## Copies and undo/,/^```$/p' README.md \
  | sed -e '1,/^```stet/d' -e '/^```$/d' -e 's|^import local/cascade|import cascade|' \
  > tmp/guide/undo.stet
test -s tmp/guide/undo.stet || { echo "README.md has no example of undo"; exit 1; }

stet run tmp/guide/undo.stet > tmp/guide/printed
diff - tmp/guide/printed <<END
window is red, button is red
window is black
END

#!/bin/sh
# Runs README.md's examples as they're shown, with $PROGRAM as the build. It starts in an empty folder.
set -eu
project=$(cd "$(dirname "$0")/.." && pwd)
mkdir tmp examples
cp "$project"/examples/*.json examples
ln -s "$PROGRAM" tmp/main

# Runs the first, second or third of its commands.
example() {
  sh -c "$(grep '^    tmp/main ' "$project/README.md" | sed -n "$1p")"
}

example 1 > printed
[ -f tmp/through/preview.svg ]
example 3 >> printed
sed 's/"until": 14.5/"creep": 8, &/' examples/narrated_caver.json > creeping.json
tmp/main creeping.json creeping | grep '^stop worried' >> printed
sed -nE 's/^    ((breath|stop|arrived) .*)/\1/p' "$project/README.md" | diff - printed

example 2 > printed
grep -q '^stuck at' printed
grep -q 'class="mesh"' tmp/stuck/frame-00000.svg

sed -n '/^```json/,/^```$/p' "$project/README.md" | sed '1d;$d' > small.json
tmp/main small.json small > printed
grep -q '^breath 1' printed
grep -q '^arrived at' printed

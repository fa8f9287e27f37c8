#!/bin/sh
# Runs README.md's examples on the built program, $PROGRAM. It starts in an empty folder.
set -eu
project=$(dirname "$0")/..

"$PROGRAM" "$project/examples/caver.json" through > printed
"$PROGRAM" "$project/examples/narrated_caver.json" narrated >> printed
sed 's/"until": 14.5/"creep": 8, &/' "$project/examples/narrated_caver.json" > creeping.json
"$PROGRAM" creeping.json creeping | grep '^stop worried' >> printed
sed -nE 's/^    ((breath|stop|arrived) .*)/\1/p' "$project/README.md" | diff - printed

"$PROGRAM" "$project/examples/caver.json" stuck --min-bulk 85 --mesh > printed
grep -q '^stuck at' printed
grep -q 'class="mesh"' stuck/frame-00000.svg

sed -n '/^```json/,/^```$/p' "$project/README.md" | sed '1d;$d' > small.json
"$PROGRAM" small.json small > printed
grep -q '^breath 1' printed
grep -q '^arrived at' printed

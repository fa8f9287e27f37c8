#!/bin/sh
# Runs the built program, $PROGRAM, on about the longest route that it accepts. That takes some 100
# seconds, 1.6 GB of memory and 800 MB of disk.
set -eu
folder=$(mktemp -d)
trap 'rm -rf "$folder"' EXIT

cat > "$folder/scene.json" <<END
{
  "width": 400, "height": 200, "body": {"ellipse": [0, 0, 50, 50]}, "mouth": [0, 0],
  "walls": [], "route": "M0 0H249000"
}
END
"$PROGRAM" "$folder/scene.json" "$folder/out" | grep '^arrived at (24900.* after 0 breaths'

#!/bin/sh
# Runs the built program, $PROGRAM, on about the longest route that it accepts.
set -eu

cat > scene.json <<END
{
  "width": 400, "height": 200, "body": {"ellipse": [0, 0, 50, 50]}, "mouth": [0, 0],
  "walls": [], "route": "M0 0H24900"
}
END
"$PROGRAM" scene.json out | grep '^arrived at (2490.* after 0 breaths'

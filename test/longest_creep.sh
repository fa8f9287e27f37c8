#!/bin/sh
# Runs the built program, $PROGRAM, on the longest creep that it accepts, over a fiftieth of a radius.
set -eu

cat > scene.json <<END
{
  "width": 600, "height": 400, "body": {"ellipse": [100, 200, 50, 50]}, "mouth": [100, 215],
  "walls": [], "route": "M100 200H101", "stops": [{"name": "inch", "at": [101, 200], "creep": 300, "wait": 0}]
}
END
"$PROGRAM" scene.json out > printed
grep '^stop inch in frame 7200 at (101, 200), 100% of the way: waits 0 frames$' printed
grep '^arrived at .* after 0 breaths and 7261 frames$' printed
[ "$(grep -c 'class="happy"' out/preview.svg)" -eq 7261 ]

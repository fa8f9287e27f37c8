#!/bin/sh
# Runs the built program, $PROGRAM, on the longest wait that it accepts, with the character wedged.
set -eu

cat > scene.json <<END
{
  "width": 600, "height": 400, "body": {"ellipse": [100, 200, 50, 50]}, "mouth": [100, 215],
  "walls": [{"path": "M180 0Q280 360 380 0Z"}, {"path": "M180 400Q280 40 380 400Z"}],
  "route": "M100 200H500", "stops": [{"name": "wedged", "at": [238, 200], "wait": 300}]
}
END
"$PROGRAM" scene.json out > printed
grep '^stop wedged in frame 57 .*: waits 7200 frames$' printed
[ "$(awk '/^breath 1 / { print $5 }' printed)" -ge $((57 + 7200 + 18)) ]
grep '^arrived at .* after 3 breaths and [0-9]* frames$' printed

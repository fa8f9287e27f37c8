#!/bin/sh
# Runs the built program, $PROGRAM, on the example scene. It starts in an empty folder.
set -eu
examples=$(dirname "$0")/../examples

"$PROGRAM" "$examples/caver.json" frames --mesh
grep -q 'class="mesh"' frames/frame-00000.svg

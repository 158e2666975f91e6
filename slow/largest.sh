#!/bin/sh
# Draws the largest duopyramid with the built program, $PROGRAM. It takes about two minutes.
set -eu

folder=$(mktemp -d)
trap 'rm -r "$folder"' EXIT

"$PROGRAM" 1000+1000 --do 'turn xw 20 and turn yw 33' --out "$folder" > "$folder/out"
grep -qF '2000 corners, 1002000 edges, 2000000 faces, 1000000 cells' "$folder/out"
grep -qF ' faces = 2<' "$folder/frame-00001.svg"

#!/bin/sh
# Saves the most crowded comb of slivers that's been found with the built program, $PROGRAM, and
# checks that each tab has both of its numbers. It runs in an empty folder.
set -eu

count() { grep -o "$1" frames/nets.html | wc -l; }

"$PROGRAM" 616+6 --do 'turn xw 3; turn yw 5; turn zw 0.00001; travel to 0.5' --net 1 --radius 80 > out
test "$(count "<text x='")" -eq $((2 * $(count "class='tab'")))
test "$(count 'class="pointer"')" -gt 1300

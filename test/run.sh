#!/bin/sh
# Tests the output and exit codes of the built program, $PROGRAM. It runs in an empty folder.
set -eu

# Runs a command, saves what it prints in the files out and err, and checks its exit code.
expect_exit() {
  expected_code=$1
  shift
  code=0
  "$@" > out 2> err || code=$?
  if [ "$code" != "$expected_code" ]; then
    echo "$*: expected exit code $expected_code, but got $code: $(cat err)"
    exit 1
  fi
}

expect_text() {
  grep -qF -- "$2" "$1" || { echo "expected '$2' in $1, but got: $(cat "$1")"; exit 1; }
}

# With no arguments, it saves the tour of the tesseract.
expect_exit 0 "$PROGRAM"
expect_text out 'saved 99 frames'
expect_text frames/frame-00026.svg '>octahedron<'
expect_text frames/flipbook.html 'max="99"'

# A lopsided pass of the largest regular solid stops at each of its 600 corners.
printf 'turn xw 17 and turn yw 29 and turn zw 41\npass over 1\n' > lopsided.txt
expect_exit 0 "$PROGRAM" 120-cell --script lopsided.txt --out deep/film
expect_text out 'saved 1,201 frames'

expect_exit 0 "$PROGRAM" 1000x1000 --do 'turn xw 20 and turn yw 33' --out deep/film
expect_text out '1000000 corners, 2000000 edges, 1002000 faces, 2000 cells'
expect_text deep/film/frame-00001.svg ' faces = 2<'
test "$(ls deep/film | wc -l)" -eq 2

expect_exit 2 "$PROGRAM" --do 'turn xq 5' --out never
expect_text err 'a plane is one of'
test ! -e never

# If the printed lines are lost, everything is still saved.
expect_exit 0 "$PROGRAM" --net all --out heard
for redirection in '>&-' '> /dev/full'; do
  expect_exit 101 sh -c "\"\$0\" --net all --out unheard $redirection" "$PROGRAM"
  expect_text err 'standard output'
  diff -r heard unheard
  rm -r unheard
done

# A film that's too big makes no folder, however long it is.
expect_exit 2 "$PROGRAM" --do 'hold 1000000000000' --out never
expect_text err '--big'
test ! -e never

# The longest film that needs no --big is saved whole, and so is a longer one with it.
expect_exit 0 "$PROGRAM" 5-cell --do 'hold 9999; travel to 2'
expect_text out 'frame 10000  nothing'
expect_text out 'saved 10,000 frames'
expect_exit 0 "$PROGRAM" 5-cell --do 'hold 10000; travel to 2' --big
expect_text out 'saved 10,001 frames'
expect_text frames/frame-10001.svg '>nothing<'

# The longest film of cubes has to wait for its last frame, to know what they're called.
expect_exit 0 "$PROGRAM" --do 'hold 10000'
expect_text frames/frame-00001.svg '>cube<'
expect_text frames/frame-10000.svg '>cube<'
expect_exit 0 "$PROGRAM" --do 'hold 9999; turn xw 1'
expect_text frames/frame-00001.svg '>cuboid<'
expect_text frames/frame-10000.svg '>cuboid<'

# The most faces that can be saved, as one net and as the most nets, and the faces with most sides.
expect_faces() { test "$(grep -o "class='face'" frames/nets.html | wc -l)" -eq "$1"; }
expect_exit 0 "$PROGRAM" 1000+4 --do 'hold 1' --net 1 --radius 80
expect_faces 2000
expect_exit 0 "$PROGRAM" 5-cell --do 'hold 500' --net "$(seq -s , 500)"
expect_text out 'saved 500 nets'
expect_faces 2000
expect_exit 0 "$PROGRAM" 1000x3 --do 'hold 1' --net all --radius 80
expect_faces 1002

expect_exit 2 "$PROGRAM" 5-cell --do 'hold 501' --net "$(seq -s , 501)" --big --out never
expect_text err '--net'
test ! -e never

expect_exit 0 "$PROGRAM" --help
expect_text out usage

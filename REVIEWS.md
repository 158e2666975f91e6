# Reviews

## 2027-01-07, at f0226fd
**No bug found.**

### What was tried
All of it was with the built program.
- About 46,000 poses of the four smaller regular solids and of two polygons of up to 24 sides, many
  with corners exactly in our space, against a slicer written for this review. The counts agreed, and
  so did which slices are cubes (about 2,400). Their 41,000 nets had the right edge lengths and
  perimeters, each number twice, one tab for each number, and nothing overlapping or off its sheet.
- About 3,400 passes with nets, tilted by as little as 1e-12 degrees, including the 120-cell, the
  600-cell and polygons of up to 1000 sides. None panicked or was slow.
- Cubes: the 24-cell's just after it first touches, a tesseract after 90,000 small turns, and a film
  that mixes cubes and cuboids. Each frame had one name in the list, its title, the flipbook and its net.
- The largest inputs: `1000x1000`, `1000+1000`, a net of exactly 2,000 faces, and huge numbers in a
  script and in `--net`.
- Scripts that are empty, piped, linked or not UTF-8. Folders that are links or have odd names, links
  in place of old frames, three runs at once in one folder, and a run that's killed and started again.
- Some frames and sheets, by eye in Chromium. Dashes, colors and a net's handedness had no other check.

### For the owner to decide
These are as README.md and NOTES.md describe them, but could mislead the club.
1. **One stretched frame takes the name from every cube beside it.** This is NOTES.md's open question.
   `tesseract --do 'turn xw 90 over 6; hold 50' --net all` is a perfect cube in 51 of its 56 frames, but
   never says so, and prints `net     28  cuboid: edges 50.0 to 50.0 mm, volume 125.0 ml`. Plain
   `shadows` also ends on a cube that it calls a "cuboid". The ticket asks for "cube", but SPEC.md lets a
   caption change only with the counts. May it change between these two names? If not, should a net,
   which shows a single frame, be named for that frame? The ticket's "same name" rule forbids that today.
2. **A "cuboid" needn't be a box, even a slanted one.** Any 6 quadrilaterals get that name.
   `24-cell --do 'aim corner; turn xw 20; travel to -0.8' --net 1` tapers, with edges of 9.8 to 30.6 mm.
   In the same way, `16-cell --do 'aim cell; travel to -0.45' --net 1` is a "cuboctahedron" with edges of
   3.5 to 67.2 mm, which is nearly a tetrahedron. You've accepted names that go by counts, but now that
   "cube" is measured, the club may take the others to be measured too.

You've already accepted these two, which are still so: `1000+1000 -n --do 'hold 1'` takes 107 s, and
`120-cell --do 'aim corner; pass' --net all` has a tab only 0.32 mm deep, in frame 48's net.

## 2027-01-07, second review, at 3e3e36b
**No bug found.** This one looked where the first didn't. Its two questions still stand.

### What was tried
All of it was with the built program, against a checker written for this review. That took the camera,
the light and the solids' starting positions from the code, and worked out the rest for itself.
- **Pictures.** About 42,000 frames of the six regular solids and of 15 pairs of polygons, most with a
  corner exactly in our space. Every edge's place and dashes agreed with rays cast at the slice and the
  shadow. So did the faces, the red marks, the gauge and the strip, and each cell kept a color of its own.
  The same went for 150 frames in the middle of joined turns and travel, up to `50x50` and `3x300`.
- **Handedness.** About 25,000 of those frames' nets. Each face had its cell's color and the right
  neighbors in the right order, by fold or by number, so none was a mirror image. One net had a face too
  thin (0.0015 mm) for the checker to read.
- **Splitting.** 484 nets of up to 7 faces. For the 148 that came in pieces, every unfolding was tried,
  and none would have fitted one sheet with 3 mm to spare.
- **Passes and aims.** 3,000 passes listed every shape on the way, in order, by its totals of corners,
  edges and faces. All four aims led with the right kind of part on 726 solids, with up to 1000 sides.
- **Saving.** Runs stopped by INT, TERM and HUP, a write that fails in a frame or in nets.html, and one
  film's folder inside another's. None left half a file or a stray flipbook, or harmed the inner film.
- Odd spellings of options and numbers, and a `pass` that ends on frame 10,000 and on 10,001.

### For the owner to decide
1. **A number that spills over a thin face can be cut off, or hidden.** NOTES.md allows the spill, but
   the number may then be no use in gluing. With `37+27 --do 'turn xw 3' --net 1`, one 87 on sheet 2 is
   outside the heavy line, on the scrap. With
   `29x117 --do 'turn yw 55; turn xw 5; turn zw 3; travel to 0.1' --net 1`, one 1 on sheet 1 is lost under
   the heavy lines. It's rare: 11 of 3,625 nets had a number whose middle was off its piece, and ten of
   those had a polygon of 20 sides or more. Should such a number go on its tab?
2. **The flipbook clips frame numbers of four digits in a narrow window.** After
   `5-cell --do 'aim cell; pass over 9990'`, in a window 1,100 pixels wide, the first digit of 9992 in
   the list is partly off the left edge. The printed list is whole.

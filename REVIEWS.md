# Reviews

## 2027-01-07, at f0226fd
**No bug found.**

### What was tried
All of it was with the built program.
- About 46,000 poses of the four smaller regular solids and of two polygons of up to 24 sides, many
  with corners exactly in our space, against a slicer written for this review. The counts agreed, and
  so did which slices are cubes (about 2,400). Their 41,000 nets had the right edge lengths and
  perimeters, each number twice, one tab for each number, and nothing overlapping or off its sheet.
- About 3,400 passes with nets, tilted by as little as 1e-12 degrees, including the 120-cell, the
  600-cell and polygons of up to 1000 sides. None panicked or was slow.
- Cubes: the 24-cell's just after it first touches, a tesseract after 90,000 small turns, and a film
  that mixes cubes and cuboids. Each frame had one name in the list, its title, the flipbook and its net.
- The largest inputs: `1000x1000`, `1000+1000`, a net of exactly 2,000 faces, and huge numbers in a
  script and in `--net`.
- Scripts that are empty, piped, linked or not UTF-8. Folders that are links or have odd names, links
  in place of old frames, three runs at once in one folder, and a run that's killed and started again.
- Some frames and sheets, by eye in Chromium. Dashes, colors and a net's handedness had no other check.

### For the owner to decide
These are as README.md and NOTES.md describe them, but could mislead the club.
1. **One stretched frame takes the name from every cube beside it.** This is NOTES.md's open question.
   `tesseract --do 'turn xw 90 over 6; hold 50' --net all` is a perfect cube in 51 of its 56 frames, but
   never says so, and prints `net     28  cuboid: edges 50.0 to 50.0 mm, volume 125.0 ml`. Plain
   `shadows` also ends on a cube that it calls a "cuboid". The ticket asks for "cube", but SPEC.md lets a
   caption change only with the counts. May it change between these two names? If not, should a net,
   which shows a single frame, be named for that frame? The ticket's "same name" rule forbids that today.
2. **A "cuboid" needn't be a box, even a slanted one.** Any 6 quadrilaterals get that name.
   `24-cell --do 'aim corner; turn xw 20; travel to -0.8' --net 1` tapers, with edges of 9.8 to 30.6 mm.
   In the same way, `16-cell --do 'aim cell; travel to -0.45' --net 1` is a "cuboctahedron" with edges of
   3.5 to 67.2 mm, which is nearly a tetrahedron. You've accepted names that go by counts, but now that
   "cube" is measured, the club may take the others to be measured too.

You've already accepted these two, which are still so: `1000+1000 -n --do 'hold 1'` takes 107 s, and
`120-cell --do 'aim corner; pass' --net all` has a tab only 0.32 mm deep, in frame 48's net.

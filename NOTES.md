# Notes

## Open questions
- Is a tiny number in its own face better than a larger one beside it? The ticket puts a number inside its
  face "wherever it fits there", down to the smallest type. So for now one shrinks to 0.8 mm before it
  tries its tab or the neighboring faces, even if it could be 1.2 mm or more there.

## Rules that must always hold
1. Every solid slice is closed and in one piece: each edge joins exactly two faces, each face has
   three different corners or more, the faces use exactly the slice's corners, and corners minus
   edges plus faces is two.
2. The slice is the real one, even at the instant when a corner, an edge, a face or a whole cell
   lies in our space.
3. The caption changes when the slice's count of corners, edges or face types changes, and at no
   other time. So a journey in one direction never goes back to a slice that it has passed.
4. Each face has its parent cell's color, and a cell has the same color in every frame.
5. An edge is dashed if it's hidden, and only then.
6. A mistake in the command or the script is reported before any file is touched. So is a film
   that's too big, and a net that can't be made.
7. A folder never mixes two runs' frames, or holds one run's nets beside another's frames. It has a
   flipbook only if all of that run's frames and nets are there. Files aren't synced to the disk, so
   after a power cut, all that's promised is that no nets are beside another run's frames.
8. Without `--big`, no run saves a film of more than 10,000 frames, or whose frames times the solid's
   edges come to more than 10,000,000. No film within both limits is refused for its size.
9. If the slice is a point or a segment, the shadow's mark is on exactly the corner or edge that's in
   our space. No other frame has a mark.
10. A net folds into exactly its frame's slice, and not its mirror image. Each face is there once, at
    true size and in its cell's color, and the halves with one number meet.
11. A cut edge of 5 mm or more has a number of its own at both halves, and a tab on exactly one.
12. No face or tab overlaps another, or leaves its sheet. A net is only split to keep to that.
13. No run saves nets with more than 2,000 faces in all, even with `--big`.
14. The frames and the flipbook are the same with or without `--net`.
15. Nothing is called a cube that isn't one. A cube is a cuboid whose 12 edges are equal, and whose
    faces' 12 diagonals are too: the longest is at most one part in a million longer than the shortest.
16. A frame's slice has the same name wherever that run names it, and in a dry run.
17. The flipbook's list shows every digit of each frame number, in any window from 320 pixels wide.
18. Every number on a net can be read. No heavy line or other number touches its digits, and it's never
    under 0.8 mm type.
19. A number is either wholly on its edge's piece, or has a pointer to its edge. It's plain which edge
    that is, and a 6 can't be taken for a 9.

## Other rules
- A face's type is its number of sides, so a square and a rhombus are one type, and a slanted box is
  a "cuboid".
- A cube's line is printed, and its frames are saved, only once the counts change or the film ends,
  since until then it could still turn out to be a "cuboid".
- Two regular polygons combine into either a duoprism (their product) or a duopyramid (their sum).
- A face that lies between two cells, exactly in our space, has the color of the one on the +w side. If
  a whole cell lies in our space, its faces take its neighbors' colors, which they keep as the solid
  moves further in.
- Every name but "cube" comes from the counts alone. So "truncated octahedron" means 6 quadrilaterals
  and 8 hexagons, however they're shaped or arranged. Counts with no well-known name are named by the
  number of faces, as in "irregular dodecahedron" up to 20 and "22-faced solid" beyond.
- The shadow is cast by a light that travels with the solid, on its +w side, so only turns change it.
  It's drawn as an opaque solid, with the edges inside it dashed too. A paler copy of the slice's
  faces shows where in it the cut is.
- A red spot is drawn over everything in the shadow, and a band under all of its edges. But with more
  than 1,200 edges, which could bury it, the band is under its own edge alone, and fades the others.
- The gauge under the shadow shows the stretch of w that the solid covers, cut off at -2 and 2.
- The strip under the slice has a fixed slot for each cell, in the cell's color while it gives a
  face, even a hidden one. A flat slice fills two, for its front and its back.
- A corner within 1e-12 of our space is in it. Corners that arrive within 2e-12 of each other may be
  too close to call, if they don't all touch at once or if the next is less than 10,000 times their
  spread away. Then the cut is moved to the nearest gap, by at most 1e-7, and that instant's own
  shape isn't shown.
- A polygon may have up to 1000 sides. A rounder one would come too near those tolerances.
- Turns that are joined by `and` apply in the order written, each by the same fraction of its angle.
- A step's first frame is already one frame into its motion, so a full turn loops with no repeat.
- `pass` starts just outside our space, wherever the solid was, and leaves it just beyond.
- `aim` points the w axis through the part, at right angles to it. If a solid has corners, edges, faces
  or cells of several kinds, the script can't choose which.
- A script's lines may end in LF, CRLF or a lone CR, in any mix. Each counts in a mistake's line number.
- A second `--do`, `--script`, `--net` or `--radius` is a mistake. Other options may be repeated, and
  the last one counts.
- If a film is over both limits, the message names one of them.
- A film is refused at once if the numbers in its script are already too big. If only the frames that
  `pass` adds or a last frame take it over, the solid is built first, which is two minutes for `1000+1000`.
- Dashes run on from one short hidden edge to the next. A lone one of under 5 pixels is a single dash.
- With more than 600 cells, two may share a color.
- A frame that's listed twice in `--net` counts once toward the 2,000 faces.
- A length or a volume that's halfway between two tenths is rounded up. A slice that's too small to
  fold still gets its net, and may measure 0.0.
- If a cell is level to within a millionth of a degree as a corner touches our space, the 1e-12
  tolerance can leave a face of the slice slightly bent. Its net has the true sides, and is flat.
- A tab is 5 mm deep, or a third of its edge if that's less. It's trimmed to clear what's around it, and
  to the shape of the face that it's glued behind. An edge that rounds to 5.0 mm has one.
- A face that would lie on the first 0.25 mm of a tab counts as an overlap, so it goes in another piece.
- A piece's faces have to fit in 178 by 224 mm, turned by whole degrees. The rest of a sheet is for its
  heading and for tabs. Two nets never share a sheet.
- A net's numbers run from 1. One that stands on its edge is 0.45 mm above it, and no nearer to any other
  cut edge. It shrinks from 3.2 to 0.8 mm type to stay in its own face. Failing that, it tries its tab
  and then the neighboring faces, in 1.2 mm type or more, and then both in 0.8.
- A number has a dot after it if all of its digits are 0, 1, 6, 8 or 9.
- A number has a white backing if it lies over neighboring faces, or if a pointer passes behind it.
- A number with a pointer is in 1.5 mm type, upright on the sheet, and never on a tab or a line.
- If a piece has too many of those for the paper around it, it takes up to 25 mm more on each side, which
  may add a sheet. If that's still too little, they're in 0.8 mm type.

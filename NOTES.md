# Notes

## Rules that must always hold
1. Every solid slice is closed and in one piece: each edge joins exactly two faces, each face has
   three different corners or more, the faces use exactly the slice's corners, and corners minus
   edges plus faces is two.
2. The slice is the real one, even at the instant when a corner, an edge, a face or a whole cell
   lies in our space.
3. The caption changes when the slice's count of corners, edges or face types changes, and at no
   other time. So a journey in one direction never goes back to a slice that it has passed.
4. A frame's slice has the same name wherever that run names it, and in a dry run, and nothing is
   called a cube that isn't one. A cube is a cuboid whose 12 edges are equal, and whose faces' 12
   diagonals are too: the longest is at most one part in a million longer than the shortest.
5. Each face has its parent cell's color, and a cell has the same color in every frame.
6. An edge is dashed if it's hidden, and only then.
7. If the slice is a point or a segment, the shadow's mark is on exactly the corner or edge that's in
   our space. No other frame has a mark.
8. The flipbook's list shows every digit of each frame number, in any window from 320 pixels wide.
9. Without `--big`, no run saves a film of more than 10,000 frames, or whose frames times the solid's
   edges come to more than 10,000,000. No film within both limits is refused for its size. Even with
   `--big`, no run saves nets with more than 2,000 faces in all.
10. A folder holds one run's work. No file is touched if the command or the script has a mistake, the
    film is too big or a net can't be made. Two runs' frames and nets are never mixed, and there's a
    flipbook only if all of its run's frames and nets are there. Files aren't synced to the disk, so
    after a power cut, all that's promised is that no nets are beside another run's frames.
11. A net folds into exactly its frame's slice, and not its mirror image, and asking for one changes
    neither the frames nor the flipbook. Each face is there once, at true size and in its cell's color.
12. No face or tab overlaps another, or leaves its sheet. A net is only split to keep to that.
13. A cut edge of 5 mm or more has a tab on exactly one half, and a number of its own at both, so the
    halves with one number meet. Every number can be read: it's never under 0.8 mm type, no heavy line
    or other number touches its digits, and a 6 can't be taken for a 9. It's either wholly on its
    edge's piece or has a pointer to its edge, and it's plain which edge that is.

## Other rules

### Commands and scripts
- A second `--net` or `--radius` is a mistake, as a second script is. Other options may be repeated,
  and the last one counts.
- A script's lines may end in LF, CRLF or a lone CR, in any mix. Each counts in a mistake's line number.
- Turns that are joined by `and` apply in the order written, each by the same fraction of its angle.
- A step's first frame is already one frame into its motion, so a full turn loops with no repeat.
- `pass` starts just outside our space, wherever the solid was, and leaves it just beyond.
- `aim` points the w axis through the part, at right angles to it. If a solid has corners, edges, faces
  or cells of several kinds, the script can't choose which.
- A film is refused at once if the numbers in its script are already too big. If only the frames that
  `pass` adds or a last frame take it over, the solid is built first. If it's over both limits, the
  message names one of them.

### Slices and their names
- A corner within 1e-12 of our space is in it. Corners that arrive within 2e-12 of each other may be
  too close to call, if they don't all touch at once or if the next is less than 10,000 times their
  spread away. Then the cut is moved to the nearest gap, by at most 1e-7, and that instant's own
  shape isn't shown.
- A face that lies between two cells, exactly in our space, has the color of the one on the +w side. If
  a whole cell lies in our space, its faces take its neighbors' colors, which they keep as the solid
  moves further in.
- A face's type is its number of sides, so a square and a rhombus are one type. Counts with no
  well-known name are "irregular" up to 20 faces, and beyond that are named as in "22-faced solid".
- A cube's line is printed, and its frames are saved, only once the counts change or the film ends,
  since until then it could still turn out to be a "cuboid".

### Pictures
- The shadow's light travels with the solid, on its +w side, so only turns change the shadow. It's
  drawn as an opaque solid, with the edges inside it dashed too.
- A red spot is drawn over everything in the shadow, and a band under all of its edges. But with more
  than 1,200 edges, which could bury it, the band is under its own edge alone, and fades the others.
- Dashes run on from one short hidden edge to the next. A lone one of under 5 pixels is a single dash.
- The gauge under the shadow shows the stretch of w that the solid covers, cut off at -2 and 2.
- The strip under the slice has a fixed slot for each cell, in the cell's color while it gives a
  face, even a hidden one. A flat slice fills two, for its front and its back.
- With more than 600 cells, two may share a color.

### Nets
- A frame that's listed twice in `--net` counts once toward the 2,000 faces.
- A length or a volume that's halfway between two tenths is rounded up. A slice that's too small to
  fold still gets its net, and may measure 0.0.
- If a cell is level to within a millionth of a degree as a corner touches our space, the 1e-12
  tolerance can leave a face of the slice slightly bent. Its net has the true sides, and is flat.
- An edge that rounds to 5.0 mm has a tab. A tab is 5 mm deep, or a third of its edge if that's less.
  It's trimmed to clear what's around it, and to the shape of the face that it's glued behind. A face
  that would lie on its first 0.25 mm counts as an overlap, and goes in another piece.
- A piece's faces have to fit in 178 by 224 mm, turned by whole degrees. The rest of a sheet is for its
  heading and for tabs. Two nets never share a sheet.
- A net's numbers run from 1, with a dot after each whose digits are all 0, 1, 6, 8 or 9. A number has
  a white backing if it lies over neighboring faces, or if a pointer passes behind it. It takes the
  first of these places that has room, and on its edge it's 0.45 mm above it, and no nearer to any
  other cut edge:
  1. Its own face, where it shrinks from 3.2 to 0.8 mm type before it tries anywhere else.
  2. Its tab and then the neighboring faces, in 1.2 mm type or more, and then both in 0.8.
  3. A clear place with a pointer, in 1.5 mm type, upright on the sheet, and never on a tab or a line.
     A piece with too many of these takes up to 25 mm more paper on each side, which may add a sheet.
     If that's still too little, they're in 0.8 mm type.

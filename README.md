# Shadows From Four Dimensions

Turns a four-dimensional solid and carries it through ordinary space. Each SVG frame shows the
solid's shadow beside its three-dimensional slice, with hidden edges dashed, the faces counted and
the shape named. A face has the color of the cell that it was cut from. If the slice is only a point or
a segment, the shadow marks that corner with a red spot, or that edge with a pale red band.

    stet release -o out/shadows
    out/shadows

That saves a tour of the tesseract in frames/. Open frames/flipbook.html in a browser to watch it.
The command also prints each new shape:

    $ out/shadows tesseract --do 'aim corner; pass over 8' --dry-run
    tesseract: 16 corners, 32 edges, 24 faces, 8 cells
    frame    1  nothing
    frame    2  point: 1 corner, 0 edges, 0 faces
    frame    3  tetrahedron: 4 corners, 6 edges, 4 faces (4 triangles)
    frame    5  truncated tetrahedron: 12 corners, 18 edges, 8 faces (4 triangles, 4 hexagons)
    frame    6  octahedron: 6 corners, 12 edges, 8 faces (8 triangles)
    frame    7  truncated tetrahedron: 12 corners, 18 edges, 8 faces (4 triangles, 4 hexagons)
    frame    8  tetrahedron: 4 corners, 6 edges, 4 faces (4 triangles)
    frame   10  point: 1 corner, 0 edges, 0 faces
    frame   11  nothing

Names go by counts. One that ends in "hedron" and only gives the number of faces begins with
"irregular", so the 12 triangles of `6+4` are an "irregular dodecahedron". But any 8 triangles are an
"octahedron" and any 20 an "icosahedron", even the slice of `10+4`, which is a bipyramid. A "cuboid" is
any solid of 6 quadrilaterals, even one that tapers.

Only a "cube" is measured. It's a "cuboid" whose 12 edges are equal, and whose faces' 12 diagonals are
too, to one part in a million. `tesseract --do pass` shows one. A caption only changes with the counts,
so a cube that stretches into a box, or a box that settles into a cube, is a "cuboid" all the way
through, and in its nets. To show both names, put a frame with other counts between them, as
`travel to 2 over 1` does.

## Solids
Pick `5-cell`, `tesseract`, `16-cell`, `24-cell`, `120-cell` or `600-cell`. Or combine two regular
polygons of 3 to 1000 sides: `3x5` is the duoprism of a triangle and a pentagon, and `3+5` is their
duopyramid.

    out/shadows 120-cell --do 'aim cell; pass over 120' --out frames/120-cell
    out/shadows 3x5 --do 'travel to -1; turn xw 180 and turn yz 90 and travel to 1 over 90'

## Scripts
Give one script, with `--do` or in a file with `--script FILE`. Each step has a line, or ends with `;`,
and `#` begins a comment. Our space is where w is 0. The solid has radius 1, and starts centered there.

| Step | What it does |
|-|-|
| `turn xw 90 over 24` | Turns by 90° in 24 frames, carrying x toward w. The planes are xy, xz, xw, yz, yw and zw. |
| `travel to 0.5 over 24` | Moves the solid's center along w. |
| `turn xw 90 and travel to 1 over 24` | Does both at once. Any number of turns can be joined. |
| `turn xw 90` | With no `over`, a turn or a travel happens between frames. |
| `aim corner` | Forgets earlier turns, and points a `corner`, `edge`, `face` or `cell` along +w. |
| `pass over 48`, or `pass` | Goes right through our space, toward +w, in at least that many frames. It adds one wherever a corner arrives, to catch shapes that last only an instant. |
| `hold 12` | Stays still. |

If a script ends with `aim`, or a turn or travel with no `over`, the result is drawn as a last frame.

A film is too big if it has more than 10,000 frames, or if its frames times the solid's edges come to
more than 10,000,000. Every frame counts, including those that `pass` adds. Such a run is a mistake, and
touches no file. `--big` saves it anyway, and a dry run has no limit.

A run first removes the folder's flipbook.html, its nets.html and its frame-00001.svg, frame-00002.svg
and so on. It saves the new flipbook last, so a run that's stopped early leaves none. A second run in
the same folder waits for the first.

The command exits with 2 for a mistake in the command line or the script, and with 1 if it can't save.
If standard output is closed or its disk is full, it says so and exits with 101. Only the printed lines
are lost: the folder holds all of the new frames, any nets and the flipbook. But if a pipe's reader has
gone, as with `| head`, the run stops early and quietly, with 141.

## Paper nets
`--net 3,5,6` makes a net of the slice in each of those frames, to cut out and fold. `--net all` takes
the middle frame of each solid in the list of shapes, or the earlier of two. `--radius 40` sets how
many millimeters the solid's radius stands for, from 10 to 80. It's 50 if it isn't given.

    $ out/shadows tesseract --do 'aim corner; pass over 8' --net 4,5,6 --radius 40
    ...
    net      4  tetrahedron: edges 56.6 to 56.6 mm, volume 21.3 ml
    net      5  truncated tetrahedron: edges 28.3 to 28.3 mm, volume 61.3 ml
    net      6  octahedron: edges 56.6 to 56.6 mm, volume 85.3 ml
    saved 11 frames; to watch, open frames/flipbook.html
    saved 3 nets; to print, open frames/nets.html

Print nets.html from a browser at 100%, on A4 or US Letter, and check a sheet's 50 mm ruler. Cut along
the heavy lines, and fold along the thin ones with the printed side outside. Then glue each pale tab
behind the edge that has the same number. A large net comes in pieces, which may be on several sheets.

A number stands upright on its edge, inside its own face. If the face is too thin, it's on that edge's
own tab, or lies over the next faces. The smallest are in 0.8 mm type, and may need a magnifying glass.
A dot follows any number that could be read upside down, as in "6." and "9.", or "18." and "81.".

Some slivers have no such place. Then the number is blue, and is in a clear place nearby, often on the
scrap. A dotted blue arrow points to its edge, always from outside that edge's face, which tells a
sliver's two sides apart. **Copy each blue number onto the back of its piece,** at the arrow's tip,
before you cut the scrap away. Where a hundred slivers lie side by side, their lines and arrows run
together, and are too close to follow. Try a larger `--radius` or another frame.

On a very round slice, a tab may be as thin as 0.25 mm, since wider ones would take many more pieces.
Where a tab is too thin to glue, use tape. An edge under 5 mm has no number or tab, so a piece with no
edge of 5 mm is unmarked, and nothing shows where it goes.

It's a mistake to ask for a frame that's past the film's end, or whose slice isn't a solid. So is
saving nets with more than 2,000 faces in all, even with `--big`. A dry run prints the `net` lines,
and has no limit.

## How far to trust it
**Checked on every slice.** It's proved that a solid or flat slice gets past this check only if:
- Each side of a face meets exactly one other, and corners minus edges plus faces is two.
- It's in one piece, joined by edges and not just at corners.
- Each face has three corners or more, and none of them twice.
- The faces use every corner of the slice, and no others.

A slice that failed would stop the program. That none does fail is only tested. The check looks at
how the parts are joined, and not at where they are.

**Proved, about captions.**
- Two solid slices with as many corners, edges and faces of each type get the same caption, apart from
  the choice between "cube" and "cuboid".
- A new entry begins in the list of shapes exactly when a frame's counts differ from the last frame's.
- An entry counts as a cube exactly if all of its frames measure as cubes.
- A frame is drawn from its own pose's slice and that slice's counts, and as a cube only if that slice
  measures as one.

These proofs stop at what's handed over to be printed or drawn. Cutting a slice, measuring a cube, the
words and pictures that come out, and saving every frame under its own number are only tested.

**Proved, about your files.** A dry run saves and removes nothing. Any other run saves and removes
nothing until:
- The solid's name and the script have been accepted.
- The film's size has been checked, unless you give `--big`.
- The frames that `--net` asks for have been looked up, and their faces come to 2,000 or fewer.

It's only tested that the right names, scripts and frames are accepted, that the nets' faces are
counted rightly, and that a film is refused exactly when it's too big. Of that last rule, just the
comparison with the two limits is proved.

**Only tested.**
- The solids' edges, faces and cells, and the turns, travel and aiming.
- That the slice has the real one's corners, edges and faces, each with the right cell. It's compared
  with a plain version, even with corners exactly in our space or a hair away. Where corners are as close
  as rounding error, an instant's shape can be missed (see NOTES.md), but a journey never goes back.
- What's in the SVG. Frames are read back, and compared with rays cast at the solid: each edge's place
  and dashes, and each face's place and color, in the slice and in its paler copy. Their red mark, gauge,
  strip of cells and captions are checked too. That covers the six regular solids, two polygons of up
  to about 30 sides, and a triangle with one of up to 1000.
- The same, where a corner is a hair from our space or an edge is a hair from coming into view. That's
  too fine for rays, so what's hidden is worked out from the walls that each part lies in. The tests go
  up to a triangle with a polygon of 300 sides.
- The shapes' names, and that the caption which is printed is the one that's drawn.
- Which slices measure as cubes, on both sides of the one part in a million, and from the smallest to
  the largest. Also that a frame has one name in the list, its picture, the flipbook and its net, and in
  a dry run.
- That different counts give different captions, by reading the counts back from the words, for faces
  of 3 to 1002 sides.
- That only frames, nets and the flipbook are removed, and that a folder never mixes two runs, even if
  one is killed, the disk fails or both run at once. For nets, that includes a power cut.
- The nets, and their printed lengths and volumes. Sheets are read back and compared with the slice:
  each face's shape, color and outer side, each edge's lines, tab and numbers, and that nothing overlaps
  or leaves its sheet. That covers the six regular solids, two polygons of up to 9 sides in any pose,
  a few rounder ones, and slices with slivers. On a smaller sample, no two pieces could have been joined.
  A different unfolding might still have fewer.
- That on those nets, and on nearly level solids with many thin faces, each number is clear of
  cuts and other numbers, and is on its edge's piece or has an arrow to its edge. The digits are taken to be
  the size of Helvetica's or Arial's. If a blue number had no room, the program would stop. That none
  runs out is tested with up to about 1,400 on a piece.
- That nets print one sheet to a page, on A4 and US Letter, and are laid out at true size. test/print.sh
  tries that in Chromium, and is skipped if there's none.
- That the flipbook plays every frame in order, and that its controls work. test/flipbook.sh tries that
  in Chromium, and is skipped if there's none.
- That the flipbook's list shows each frame number whole, in windows from 320 pixels wide. test/list.sh
  tries up to five digits in the same way, and slow/longest.sh six.

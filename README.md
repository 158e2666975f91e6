# Shadows From Four Dimensions

This command lets a geometry club watch a four-dimensional solid, such as the four-dimensional cube
or tesseract, turn and pass through ordinary space. It saves a film to watch in a browser, names each
shape that appears, and can make paper models of those shapes.

We can't see such a solid, so each frame of the film shows it in two ways. Its **shadow** is the whole
solid flattened into three dimensions by a light, just as a wire cube casts a flat shadow on a wall.
Its **slice** is only the part that's in our space at that moment, just as a ball that sinks through a
pond's surface meets it in a circle that grows and shrinks. The fourth direction is called w, and our
space is where w is 0.

## Make a film
Build the command with `stet release -o out/shadows`. Then carry a tesseract through our space, corner
first:

    $ out/shadows tesseract --do 'aim corner; pass over 8'
    tesseract: 16 corners, 32 edges, 24 faces, 8 cells
    frame    1  nothing
    frame    2  point: 1 corner, 0 edges, 0 faces
    frame    3  tetrahedron: 4 corners, 6 edges, 4 faces (4 triangles)
    frame    5  truncated tetrahedron: 12 corners, 18 edges, 8 faces (4 triangles, 4 hexagons)
    frame    6  octahedron: 6 corners, 12 edges, 8 faces (8 triangles)
    frame    7  truncated tetrahedron: 12 corners, 18 edges, 8 faces (4 triangles, 4 hexagons)
    frame    8  tetrahedron: 4 corners, 6 edges, 4 faces (4 triangles)
    frame   10  point: 1 corner, 0 edges, 0 faces
    frame   11  nothing
    saved 11 frames; to watch, open frames/flipbook.html

It prints a line whenever the slice becomes a new shape, and saves each frame as an SVG picture. Open
frames/flipbook.html in a browser to watch them. With no arguments, it makes a longer tour of the
tesseract. `--out FOLDER` saves somewhere else, and `--dry-run` only prints the shapes.

A frame has the shadow on the left and the slice on the right, with hidden edges dashed and the slice's
faces counted. A four-dimensional solid is bounded by three-dimensional **cells**, as a cube is by
squares, and each face of the slice has the color of the cell that it was cut from. A paler copy of the
slice shows where it lies in the shadow. If the slice is only a point or a segment, the shadow marks
that corner with a red spot, or that edge with a pale red band.

## Choose a solid
The six regular solids are `5-cell`, `tesseract`, `16-cell`, `24-cell`, `120-cell` and `600-cell`. You
can also combine two regular polygons of 3 to 1000 sides. `3x5` is the product of a triangle and a
pentagon, called a duoprism, and `3+5` is their sum, called a duopyramid. The largest, `1000+1000`,
takes about two minutes to build.

    $ out/shadows 3x5 --do 'aim cell; pass over 12' --out frames/3x5
    3x5 duoprism: 15 corners, 30 edges, 23 faces, 8 cells
    frame    1  nothing
    frame    2  pentagonal prism: 10 corners, 15 edges, 7 faces (5 quadrilaterals, 2 pentagons)
    frame   14  flat pentagon: 5 corners, 5 edges, 1 face
    frame   15  nothing
    saved 15 frames; to watch, open frames/3x5/flipbook.html

## Write a script
Give one script, either with `--do` or in a file with `--script FILE`. Each step has its own line or
ends with `;`, and `#` begins a comment. The solid has radius 1, and starts centered in our space.

| Step | What it does |
|-|-|
| `turn xw 90 over 24` | Turns by 90° in 24 frames, carrying x toward w. The planes are xy, xz, xw, yz, yw and zw. |
| `travel to 0.5 over 24` | Moves the solid's center along w. |
| `turn xw 90 and travel to 1 over 24` | Does both at once. Any number of turns can be joined. |
| `turn xw 90` | With no `over`, a turn or a travel happens between frames. |
| `aim corner` | Forgets earlier turns, and points a `corner`, `edge`, `face` or `cell` along +w. |
| `pass over 48`, or `pass` | Goes right through our space, toward +w, in at least that many frames. It adds one wherever a corner arrives, to catch shapes that last only an instant. |
| `hold 12` | Stays still. |

If a script ends with `aim`, or with a turn or travel that has no `over`, the result is drawn as a last
frame.

## Make paper models
A net is a slice's faces laid flat, to cut out and fold. `--net 4,5,6` makes one for each of those
frames. `--net all` takes the middle frame of each solid in the list of shapes, or the earlier of two.
`--radius` sets how many millimeters the solid's radius stands for, from 10 to 80, and is 50 if you
leave it out.

    $ out/shadows tesseract --do 'aim corner; pass over 8' --net 4,5,6 --radius 40
    tesseract: 16 corners, 32 edges, 24 faces, 8 cells
    frame    1  nothing
    frame    2  point: 1 corner, 0 edges, 0 faces
    frame    3  tetrahedron: 4 corners, 6 edges, 4 faces (4 triangles)
    frame    5  truncated tetrahedron: 12 corners, 18 edges, 8 faces (4 triangles, 4 hexagons)
    frame    6  octahedron: 6 corners, 12 edges, 8 faces (8 triangles)
    frame    7  truncated tetrahedron: 12 corners, 18 edges, 8 faces (4 triangles, 4 hexagons)
    frame    8  tetrahedron: 4 corners, 6 edges, 4 faces (4 triangles)
    frame   10  point: 1 corner, 0 edges, 0 faces
    frame   11  nothing
    net      4  tetrahedron: edges 56.6 to 56.6 mm, volume 21.3 ml
    net      5  truncated tetrahedron: edges 28.3 to 28.3 mm, volume 61.3 ml
    net      6  octahedron: edges 56.6 to 56.6 mm, volume 85.3 ml
    saved 11 frames; to watch, open frames/flipbook.html
    saved 3 nets; to print, open frames/nets.html

Print nets.html from a browser at 100%, on A4 or US Letter, and check a sheet's 50 mm ruler. Cut along
the heavy lines, and fold along the thin ones with the printed side outside. Then glue each pale tab
behind the edge that has the same number. A large net comes in pieces, which may be on several sheets.

A number stands upright on its edge, inside its own face. If the face is too thin, it's on that edge's
own tab, or lies over the next faces. The smallest are in 0.8 mm type, and may need a magnifying glass.
A dot follows any number that could be read upside down, as in "6." and "9.", or "18." and "81.".

Some slivers have no such place. Then the number is blue, and is in a clear place nearby, often on the
scrap. A dotted blue arrow points to its edge, always from outside that edge's face, which tells a
sliver's two sides apart. **Copy each blue number onto the back of its piece,** at the arrow's tip,
before you cut the scrap away. Where a hundred slivers lie side by side, their lines and arrows run
together, and are too close to follow. Try a larger `--radius` or another frame.

On a very round slice, a tab may be as thin as 0.25 mm, since wider ones would take many more pieces.
Where a tab is too thin to glue, use tape. An edge under 5 mm has no number or tab, so a piece with no
edge of 5 mm is unmarked, and nothing shows where it goes.

## What the names mean
A name comes from counting the slice's faces and their sides, however they're shaped or arranged. So a
"cuboid" is any solid of 6 quadrilaterals, even one that slants or tapers, and a "truncated octahedron"
is any 6 quadrilaterals and 8 hexagons. Any 8 triangles are an "octahedron" and any 20 an
"icosahedron", even the slice of `10+4`, which is a bipyramid. Otherwise, a name that only gives the
number of faces begins with "irregular", so the 12 triangles of `6+4` are an "irregular dodecahedron".

Only a "cube" is measured. It's a cuboid whose 12 edges are equal, and whose faces' 12 diagonals are
too, to one part in a million. But a name only changes when the counts do. So a cube that stretches into
a box, or a box that settles into a cube, is a "cuboid" all the way through, and in its nets. To show
both names, put a frame with other counts between them:

    $ out/shadows --do 'hold 2; travel to 2 over 1; turn xw 30; travel to 0' --dry-run
    tesseract: 16 corners, 32 edges, 24 faces, 8 cells
    frame    1  cube: 8 corners, 12 edges, 6 faces (6 quadrilaterals)
    frame    3  nothing
    frame    4  cuboid: 8 corners, 12 edges, 6 faces (6 quadrilaterals)

## Limits and mistakes
A film is too big if it has more than 10,000 frames, or if its frames times the solid's edges come to
more than 10,000,000. Every frame counts, including those that `pass` adds. `--big` saves it anyway.
Nets may have 2,000 faces in all, even with `--big`. A dry run has no limits, and still prints the
`net` lines.

It's a mistake to go over a limit, or to ask for the net of a frame that's past the film's end or whose
slice isn't a solid. A run with a mistake touches no file. Before a run saves, it removes the
folder's flipbook.html, its nets.html and its frame-00001.svg, frame-00002.svg and so on. It saves the
new flipbook last, so a run that's stopped early leaves none. A second run in the same folder waits for
the first.

The command exits with 2 for a mistake in the command line or the script, and with 1 if it can't save.
If standard output is closed or its disk is full, it says so and exits with 101. Only the printed lines
are lost: the folder holds all of the new frames, any nets and the flipbook. But if a pipe's reader has
gone, as with `| head`, the run stops early and quietly, with 141.

## What's proved, and what's only tested
`stet prove` checks that these three things hold for every input.

- **A slice is closed.** Every solid or flat slice is checked as it's made, and one that failed would
  stop the program. It's proved to pass only if it's one piece, joined by edges, in which each side of
  a face meets exactly one other, each face has three corners or more and none twice, the faces use
  exactly its corners, and corners minus edges plus faces is two. The check doesn't look at where the
  parts are, and it's only tested that no slice fails it.
- **Captions follow the counts.** A new entry begins in the list of shapes exactly when the counts
  change, and it counts as a cube exactly if all of its frames measure as cubes. Solid slices with the
  same counts get the same caption, apart from that choice. A frame is drawn from its own pose's slice
  and counts, and as a cube only if it measures as one. Cutting and measuring a slice, the words and
  pictures that come out, and saving each frame under its own number are only tested.
- **Your files are left alone until the checks have passed.** A dry run saves and removes nothing. Nor
  does any other run until its solid and script are accepted, its size is checked (unless you give
  `--big`), and its nets' frames are looked up and come to 2,000 faces or fewer. The comparisons with
  the limits are proved, but the counting, and accepting the right input, are only tested.

Everything else is only tested, by `stet test --scripts`.

- The solids, their motions and their names are checked against known answers, and slices against a
  plain version. Where corners are as close as rounding error, an instant's shape can be missed (see
  NOTES.md), but the tests find no journey that goes back to an earlier shape.
- Frames are read back and compared with what a camera would see. That covers the regular solids, two
  polygons of up to about 30 sides, and a triangle with one of up to 1000, or 300 when a corner is a
  hair from our space.
- Nets are read back and compared with their slices, for the regular solids, two polygons of up to 9
  sides in any pose, and some rounder or thinner ones. Another unfolding might have fewer pieces. The
  digits are taken to be the size of Helvetica's or Arial's. If a blue number had no room, the program
  would stop, but none runs out with up to about 1,400 on a piece.
- Simulated kills, disk failures and two runs at once never leave two films mixed in a folder. After a
  power cut, the tests only check that no nets are beside another run's frames.
- The flipbook and the printing of nets are tried in Chromium, and those tests are skipped without it.

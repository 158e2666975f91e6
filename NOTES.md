# Notes

## Open questions about the spec
- **What is a face's type?** Here it's the number of sides, so a square and a rhombus are one type.
  The caption may follow only the counts, so a cube and a slanted box share the name "cuboid".
- **What does "combining two polygons" make?** Both usual answers are offered: the duoprism (their
  product) and the duopyramid (their sum). The polygons are regular.
- **Whose color has a face that lies between two cells, exactly in our space?** That of the cell
  on the +w side. If a whole cell lies in our space, its faces take its neighbors' colors, which
  they keep as the solid moves further in.

## Rules that must always hold
1. Every solid slice is closed: each edge joins exactly two faces, and corners minus edges plus
   faces is two.
2. The slice is the real one, even at the instant when a corner, an edge, a face or a whole cell
   lies in our space.
3. The caption changes when the slice's count of corners, edges or face types changes, and at no
   other time.
4. Each face has its parent cell's color, and a cell has the same color in every frame.
5. An edge is dashed if it's hidden, and only then.
6. A mistake in the command or the script is reported before any file is touched.

// A slice's faces at their true size, each by itself, and which of their sides meet.
import ./flat { Shape }
import ./measure { Radius }
import ./polytope
import ./shell { Shell }

// One of the two sides of faces that meet in an edge.
pub data Half { face: Int, side: Int }

pub type Surface { pub readonly shapes: List<Shape>, twins: List<List<Half>> }

pub fn Surface.new(shell: Shell, radius: Radius) -> Surface {
  var halves = Map<(Int, Int), Half>()
  for face, facet in shell.faces {
    for side, ends in polytope.sides(facet.corners) { halves[ends] = Half { face, side } }
  }

  Surface {
    shapes: shell.faces.map(facet => {
      Shape.of_face(facet.corners.map(corner => shell.corners[corner].scale(F64(radius))))
    }),
    twins: shell.faces.map(facet => polytope.sides(facet.corners)
      .map(((from, to)) => { halves.get((to, from)) else panic("a shell is closed") })),
  }
}

pub fn Surface.halves_of(self, face: Int) -> List<Half> {
  List.filled_by(@twins[face].size, side => Half { face, side })
}

// Returns the other half of the same edge.
pub fn Surface.twin(self, half: Half) -> Half { @twins[half.face][half.side] }

pub fn Surface.length(self, half: Half) -> F64 { @shapes[half.face].side(half.side).length() }

// Returns the face on the other side of `half`, laid against it. `shape` is where its own face is.
pub fn Surface.neighbor(self, half: Half, shape: Shape) -> Shape {
  twin = @twin(half)
  @shapes[twin.face].laid_on(twin.side, shape.side(half.side).reversed())
}

// The sizes of type for a net's numbers, in millimeters, in the order that they're tried.

// This needs a magnifying glass, and no number is any smaller.
pub const smallest: F64 = 0.8

// First, a face's numbers all take one of these, inside it.
pub const in_face: [F64; 5] = [3.2, 2.5, 1.9, 1.5, 1.2]

// One that's left out is squeezed in anywhere along its edge.
pub const squeezed: [F64; 3] = [1.2, 1, smallest]

// Where else a number can stand on its edge, and still stay with it when the piece is cut out.
pub type Ground = tab | neighbors

// These are for a number that doesn't fit its face at all.
pub const outside_face: List<(Ground, F64)> = [
  (:tab, 1.9),
  (:tab, 1.2),
  (:neighbors, 1.2),
  (:tab, smallest),
  (:neighbors, smallest),
]

// Last, it goes away from its edge. It's only `smallest` there if the paper runs out.
pub const with_pointer: F64 = 1.5

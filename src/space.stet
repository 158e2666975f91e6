// Points and rotations in four dimensions. Our own space is where w is 0.
import vectors

pub type Vec3 = vectors.Vec3<F64>
pub type Vec4 = vectors.Vec4<F64>

pub fn vec4(x: F64, y: F64, z: F64, w: F64) -> Vec4 { vectors.vec4(x, y, z, w) }

pub fn unit(v: Vec4) -> Vec4 { v.normalize() else panic("a direction has some length") }

// Returns the middle of some of the points.
pub fn center(points: [Vec4], chosen: [Int]) -> Vec4 {
  var total = vec4(0, 0, 0, 0)
  for index in chosen { total = total + points[index] }
  total.scale(1 / F64(chosen.size))
}

// Returns a vector at right angles to all three. Swapping any two of them reverses it.
pub fn cross(a: Vec4, b: Vec4, c: Vec4) -> Vec4 {
  xy = b.x * c.y - b.y * c.x
  xz = b.x * c.z - b.z * c.x
  xw = b.x * c.w - b.w * c.x
  yz = b.y * c.z - b.z * c.y
  yw = b.y * c.w - b.w * c.y
  zw = b.z * c.w - b.w * c.z
  vec4(
    a.y * zw - a.z * yw + a.w * yz,
    a.z * xw - a.x * zw - a.w * xz,
    a.x * yw - a.y * xw + a.w * xy,
    a.y * xz - a.x * yz - a.z * xy,
  )
}

test "a cross product is at right angles to its factors" (a: [i8; 4], b: [i8; 4], c: [i8; 4]) {
  factors = [a, b, c].map(v => vec4(F64(v[0]), F64(v[1]), F64(v[2]), F64(v[3])))
  product = cross(factors[0], factors[1], factors[2])
  expect factors.all(factor => factor.dot(product) == 0)
}

expect cross(vec4(0, 1, 0, 0), vec4(0, 0, 1, 0), vec4(0, 0, 0, 1)) == vec4(1, 0, 0, 0)

// Works out what a frame should show, for tests. It casts rays at the walls of the solid's cells,
// and uses none of the drawing code but the direction that the camera looks in.
import ./polytope { Polytope }
import ./pose { Pose }
import ./sketch { page_right, page_up, toward_camera }
import ./space { Vec3, Vec4, vec4 }
import ./svg { Point }

// The light is this far along +w from the solid's center.
const light_distance: F64 = 2.2

// Far more than rounding error, and far less than any part of a slice that's tested here.
const short_step: F64 = 1e-7

// The solid is where `normal.dot(point) <= limit` for every wall.
data Wall { normal: Vec4, limit: F64 }

pub type Scene { walls: List<Wall>, position: F64 }

pub fn Scene.new(solid: Polytope, pose: Pose) -> Scene {
  walls = solid.cells.map(cell => {
    normal = pose.rotate(cell.normal)
    Wall { normal, limit: cell.distance + normal.w * pose.position }
  })

  Scene { walls, position: pose.position }
}

pub fn at_w(point: Vec3, w: F64) -> Vec4 { vec4(point.x, point.y, point.z, w) }

fn Scene.light(self) -> Vec4 { vec4(0, 0, 0, @position + light_distance) }

// Follows the light's ray through a point, as far as the w of the solid's center.
pub fn Scene.shadow_of(self, point: Vec4) -> Vec3 {
  @light().mix(point, (@position - @light().w) / (point.w - @light().w)).xyz()
}

// Whether the place just in front of this one is in the shadow too. It is if the light's ray to it
// is ever inside all the walls at once.
pub fn Scene.shadow_covers(self, point: Vec3) -> Bool {
  ray = at_w(point + toward_camera.scale(short_step), @position) - @light()
  gets_inside(@walls.map(wall => (wall.limit - wall.normal.dot(@light()), wall.normal.dot(ray))))
}

// The same for a point of the solid that's in these cells' walls, as the step shrinks to nothing.
pub fn Scene.shadow_covers_in(self, cells: [Int], point: Vec4) -> Bool {
  normals = cells.map(cell => @walls[cell].normal)
  gets_inside(
    normals.map(normal => (-normal.xyz().dot(toward_camera), normal.dot(point - @light())))
  )
}

// Each wall has the room that a ray starts with inside it, and how fast the ray uses that up.
fn gets_inside(walls: [(F64, F64)]) -> Bool {
  var enters = -F64.infinity(), leaves = F64.infinity()
  for (room, slope) in walls {
    if slope < 0 {
      enters = max(enters, room / slope)
    } else {
      leaves = min(leaves, room / slope.abs())
    }
  }

  enters < leaves
}

// A wall that's level with our space doesn't bound the slice.
fn Wall.is_level(self) -> Bool { @normal.xyz().length() < 1e-9 }

// Whether the place just in front of this one is in the slice too.
pub fn Scene.slice_covers(self, point: Vec3) -> Bool {
  in_front = at_w(point + toward_camera.scale(short_step), 0)
  @walls.all(wall => wall.is_level() or wall.normal.dot(in_front) < wall.limit)
}

// The same for a point that's in these cells' walls, as the step shrinks to nothing.
pub fn Scene.slice_covers_in(self, cells: [Int]) -> Bool {
  cells.all(cell => @walls[cell].normal.xyz().dot(toward_camera) < 0)
}

// Returns the cell whose wall a ray from the camera enters by, on its way to this point. The ray is
// a hair to the +w side, which settles a face that lies between two cells.
pub fn Scene.cell_seen_at(self, point: Vec3) -> Int {
  @walls.find_min_by(wall => {
    slope = wall.normal.xyz().dot(toward_camera)
    if slope <= 0 or wall.is_level() { return F64.infinity() }
    (wall.limit - wall.normal.dot(at_w(point, 1e-11))) / slope
  }) else panic("a solid has cells")
}

pub fn on_shadow_panel(point: Vec3) -> Point { on_page(point, center_x: 305, scale: 205) }
pub fn on_slice_panel(point: Vec3) -> Point { on_page(point, center_x: 895, scale: 228) }

fn on_page(point: Vec3, center_x: F64, scale: F64) -> Point {
  svg.point(center_x + scale * point.dot(page_right), 332 - scale * point.dot(page_up))
}

test "the camera is upright, and neither stretches nor mirrors what it sees" {
  expect [page_right, page_up, toward_camera].all(axis => axis.length().is_near(1, 1e-15))
  expect (page_right.cross(page_up) - toward_camera).length() < 1e-15
  expect page_right.y == 0 and page_up.y > 0
}

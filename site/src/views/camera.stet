// Turns places on the drum into places in its picture, which is seen from above and in front.
import math { pi, tau }
import ../rules/coin { Coin, drum_radius, full_turn, upright }
import ../rules/mint { Kind }
import ../rules/toss { Spot, Toss }
import ../rules/vector { Vector }

pub const width = 720.0
pub const height = 590.0
pub const units_per_mm = 2.4

// The sine and the cosine of the angle at which the player looks down.
pub const squash = 0.64
pub const rise = 0.768

pub data Point { x: F64, y: F64 }
pub Point is vector

pub const center = Point { x: width / 2.0, y: 258.0 }

// In millimeters, with z pointing up.
data Point3 { x: F64, y: F64, z: F64 = 0.0 }
Point3 is vector

fn flatten(offset: Point3) -> Point {
  Point { x: offset.x, y: offset.y * squash - offset.z * rise } * units_per_mm
}

fn on_head(position: Vector) -> Point3 {
  Point3 { x: F64(position.x), y: F64(position.y) } / 1000.0
}

pub fn point_of(position: Vector) -> Point { center + flatten(on_head(position)) }

pub fn point_of_spot(spot: Spot) -> Point {
  center + flatten(Point3 { x: F64(spot.x), y: F64(spot.y) })
}

pub fn spot_at(point: Point) -> Spot {
  offset = (point - center) / units_per_mm
  Spot.toward(whole_mm(offset.x), whole_mm(offset.y / squash))
}

pub fn is_on_head(point: Point) -> Bool {
  offset = (point - center) / units_per_mm
  offset.x.hypot(offset.y / squash) <= F64(drum_radius) / 1000.0
}

// The nearest coin that the point is on, or whose ring it's in.
pub fn toss_under(point: Point, tosses: [Toss]) -> Toss? {
  claim (result is none) == every toss in tosses { not is_on_coin(point, toss) }
  claim if result is some(toss) { tosses.has(toss) and is_on_coin(point, toss) }

  under = tosses.filter(toss => is_on_coin(point, toss))
  under.min_by(toss => distance_mm(point, toss).ordered_bits())
}

fn is_on_coin(point: Point, toss: Toss) -> Bool { distance_mm(point, toss) <= ring_mm(toss.kind) }

fn distance_mm(point: Point, toss: Toss) -> F64 {
  to_face = point - pose_of(Coin(toss)).face.middle
  to_spot = point - point_of_spot(toss.spot)
  min(to_face.x.hypot(to_face.y), to_spot.x.hypot(to_spot.y / squash)) / units_per_mm
}

pub fn ring_mm(kind: Kind) -> F64 { F64(kind.radius_mm + 4) }

fn whole_mm(mm: F64) -> Int { mm.round().to_int_clamped(-10_000, 10_000) }

// A transform that lays a drawing flat on the head at this point, in millimeters.
pub fn lying_at(point: Point) -> Text {
  Disk {
    middle: point,
    across: flatten(Point3 { x: 1.0, y: 0.0 }),
    down: flatten(Point3 { x: 0.0, y: 1.0 }),
  }.transform()
}

// A circle seen at a slant: its middle, and where the ends of two radii at right angles fall.
pub data Disk { middle: Point, across: Point, down: Point }

// The transform that takes a circle of radius 1 to this disk.
pub fn Disk.transform(self) -> Text {
  numbers = [@across.x, @across.y, @down.x, @down.y, @middle.x, @middle.y]
  "matrix({numbers.map(n => n.to_fixed(2)).join(" ")})"
}

// `face` is the side that shows, and `depth` leads from it to the hidden side. `light` runs
// from -1, for a face that's turned away from the lamp, to 1.
pub data Pose { face: Disk, depth: Point, shadow: Disk, light: F64 }

const thickness_mm = 2.4
const to_eye = Point3 { x: 0.0, y: rise, z: squash }
const to_lamp = Point3 { x: -0.42, y: 0.28, z: 0.86 }

// How a coin looks when it's `lift_mm` above the head.
pub fn pose_of(coin: Coin, lift_mm: F64 = 0.0) -> Pose {
  tilt = F64(coin.tilt()) / F64(upright)
  lean = 1.45 * tilt.pow(0.7)
  heading = F64(coin.phase % full_turn) / F64(full_turn) * tau - pi / 2.0
  (east, south) = (heading.cos(), heading.sin())
  level = Point3 { x: -south, y: east }
  slope = Point3 { x: east * lean.cos(), y: south * lean.cos(), z: lean.sin() }
  normal = Point3 { x: -east * lean.sin(), y: -south * lean.sin(), z: lean.cos() }
  shown = if dot(normal, to_eye) >= 0.0 { normal } else { normal * -1.0 }

  // The rim races round, but the design on the face keeps its bearing, as a real coin's nearly
  // does.
  radius = F64(coin.kind.radius_mm)
  across = (slope * east - level * south) * radius
  down = (slope * south + level * east) * radius
  middle = on_head(coin.position)
    + Point3 { x: 0.0, y: 0.0, z: radius * lean.sin() + thickness_mm / 2.0 + lift_mm }
  Pose {
    face: disk(middle + shown * (thickness_mm / 2.0), across, down),
    depth: flatten(shown * -thickness_mm),
    shadow: disk(shadow_of(middle), shadow_of(across), shadow_of(down)),
    light: dot(shown, to_lamp),
  }
}

fn disk(middle: Point3, across: Point3, down: Point3) -> Disk {
  Disk { middle: center + flatten(middle), across: flatten(across), down: flatten(down) }
}

fn shadow_of(point: Point3) -> Point3 { point - to_lamp * (point.z / to_lamp.z) }

fn dot(a: Point3, b: Point3) -> F64 { a.x * b.x + a.y * b.y + a.z * b.z }

test "a spot's point leads back to the spot" (spot: Spot) {
  expect spot_at(point_of_spot(spot)) == spot
}

test "a coin stands tall at full spin, and lies flat once it has fallen" {
  var coin = Coin(Toss { kind: :heller, spin: 1000, spot: Spot { x: 0, y: 0 } })

  // On edge, its middle is nearly its radius of 10 mm above the head.
  expect (center.y - pose_of(coin).face.middle.y).is_near(10.0 * units_per_mm * rise, 2.0)
  while not coin.is_flat() { coin.advance() }
  face = pose_of(coin).face
  expect face.across.x.is_near(24.0, 0.001) and face.down.y.is_near(24.0 * squash, 0.001)
}

// What the player chooses for one coin.
import json { Json }
import ./meter
import ./mint { Kind }

pub const least_spin = 300
pub const most_spin = 1000
pub const spin_step = 5

// A coin's center has to land this near the drum's, so that the largest clears the hoop.
pub const reach_mm = 105

// In turns a minute.
pub type Spin = Int where least_spin <= it <= most_spin

pub table Turning | label: Str         | sign: Int {
  clockwise       | "Clockwise"        | 1
  counter         | "Counterclockwise" | -1
}

pub type Offset = Int where -reach_mm <= it <= reach_mm

// In millimeters from the center of the drum.
pub data Spot { x: Offset, y: Offset } where x * x + y * y <= reach_mm * reach_mm

// The spot itself if it's within reach, and otherwise one at the edge in the same direction.
pub fn Spot.toward(x: Int, y: Int) -> Spot {
  // Straight out from the middle, a coin goes all the way to the edge.
  claim if y == 0 { result.x == x.clamp(-105, 105) and result.y == 0 }
  claim if x == 0 { result.x == 0 and result.y == y.clamp(-105, 105) }

  // A coin that's pushed straight here, from any spot, doesn't move against the push.
  claim every from: Spot {
    if from.y == y { goes_toward(from.x, x, result.x) }
  }

  claim every from: Spot {
    if from.x == x { goes_toward(from.y, y, result.y) }
  }

  distance_squared = x * x + y * y
  if distance_squared <= reach_mm * reach_mm { return Spot { x, y } }

  // This is the root, rounded up.
  distance = (distance_squared - 1).isqrt() + 1
  prove every from: Spot {
    if from.y == y { goes_toward(from.x, x, x * 105 / distance) }
  } by {
    if from.y == y { keeps_ground(from.x, x, y, distance) }
  }

  prove every from: Spot {
    if from.x == x { goes_toward(from.y, y, y * 105 / distance) }
  } by {
    if from.x == x { keeps_ground(from.y, y, x, distance) }
  }

  Spot { x: x * reach_mm / distance, y: y * reach_mm / distance }
}

spec fn goes_toward(from: Int, aim: Int, to: Int) -> Bool { min(from, aim) <= to <= max(from, aim) }

// A push ends no further past the edge than it's long, so drawing it back can't undo it all.
proof fn keeps_ground(from: Int, aim: Int, aside: Int, distance: Int) {
  require from * from + aside * aside <= 105 * 105 < aim * aim + aside * aside
  require distance > 105, (distance - 1) * (distance - 1) < aim * aim + aside * aside
  claim goes_toward(from, aim, aim * 105 / distance)

  push = (aim - from).abs()
  prove from.abs() <= 105 and from.abs() < aim.abs()
  prove distance <= 105 + push
}

pub fn Spot.distance_squared(self, other: Spot) -> Int {
  (@x - other.x) * (@x - other.x) + (@y - other.y) * (@y - other.y)
}

pub type Landing = Int where 0 <= it <= meter.most_beats * meter.ticks_per_beat

// `landing` is the tick at which the coin meets the drumhead.
pub data Toss {
  kind: Kind,
  spin: Spin,
  spot: Spot,
  turning: Turning = :clockwise,
  landing: Landing = 0,
}

pub Toss is Json
pub Spot is Json
pub Turning is Json

test "a point beyond the reach is drawn back to its edge" (x: i16, y: i16) {
  distance_squared = Spot.toward(x, y).distance_squared(Spot { x: 0, y: 0 })
  expect distance_squared >= min(Int(x) * x + Int(y) * y, 102 * 102)
}

expect Spot.toward(-63, 84) == Spot { x: -63, y: 84 }
expect Spot.toward(-300, 400) == Spot { x: -63, y: 84 }

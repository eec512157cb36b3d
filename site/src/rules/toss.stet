// What the player chooses for one coin.
import ./meter
import ./mint { Kind }

pub const least_spin = 300
pub const most_spin = 1000

// A coin's center has to land this near the drum's, so that the largest clears the hoop.
pub const reach_mm = 105

// In turns a minute.
pub type Spin = Int where least_spin <= it <= most_spin

pub table Turning | label: Str         | sign: Int {
  clockwise       | "Clockwise"        | 1
  counter         | "Counterclockwise" | -1
}

pub type Offset = Int where -reach_mm <= it <= reach_mm

// In millimeters from the center of the drum.
pub data Spot { x: Offset, y: Offset } where x * x + y * y <= reach_mm * reach_mm

pub type Landing = Int where 0 <= it <= meter.most_beats * meter.ticks_per_beat

// `landing` is the tick at which the coin meets the drumhead.
pub data Toss {
  kind: Kind,
  spin: Spin,
  spot: Spot,
  turning: Turning = :clockwise,
  landing: Landing = 0,
}

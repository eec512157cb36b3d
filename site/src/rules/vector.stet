// A position or a velocity on the drumhead, measured from its center, with y toward the player.
// The physics is all in whole numbers, so it has no rounding for a proof to trip on, and a take
// comes out the same in every browser.
pub data Vector { x: Int = 0, y: Int = 0 }

pub fn Vector.plus(self, other: Vector) -> Vector { Vector { x: @x + other.x, y: @y + other.y } }
pub fn Vector.minus(self, other: Vector) -> Vector { Vector { x: @x - other.x, y: @y - other.y } }
pub fn Vector.dot(self, other: Vector) -> Int { @x * other.x + @y * other.y }
pub fn Vector.length_squared(self) -> Int { @x * @x + @y * @y }

pub fn Vector.length(self) -> Int {
  proved require @is_within(1_000_000_000)  // Its square could overflow if it were much longer.
  claim never panics
  claim @is_within(result) and result <= @x.abs() + @y.abs()

  @length_squared().isqrt()
}

pub spec fn Vector.is_within(self, limit: Int) -> Bool {
  -limit <= @x <= limit and -limit <= @y <= limit
}

// Multiplies by a fraction, and rounds toward zero.
pub fn Vector.scaled(self, numerator: Int, denominator: Int = 1) -> Vector {
  Vector { x: @x * numerator / denominator, y: @y * numerator / denominator }
}

// A quarter turn clockwise, as the player sees it.
pub fn Vector.turned(self) -> Vector { Vector { x: -@y, y: @x } }

expect Vector { x: 3, y: -4 }.length() == 5
expect Vector { x: 7, y: -7 }.scaled(1, 2) == Vector { x: 3, y: -3 }
expect Vector { x: 1, y: 0 }.turned() == Vector { x: 0, y: 1 }

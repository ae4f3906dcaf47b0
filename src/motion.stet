// Places, velocities and time. Lengths are in millimeters and speeds in millimeters per second.
// x grows toward the right, away from the bird, and y grows upward from the forest floor.
//
// It's all whole numbers, so a predicted flight and the real one agree exactly.

pub const meter = 1000
pub const ticks_per_second = 30

pub data Vector { x: Int, y: Int }

pub fn Vector.plus(self, other: Vector) -> Vector { Vector { x: @x + other.x, y: @y + other.y } }

pub fn Vector.minus(self, other: Vector) -> Vector { Vector { x: @x - other.x, y: @y - other.y } }

pub fn Vector.squared_distance(self, other: Vector) -> Int {
  claim result == (@x - other.x) * (@x - other.x) + (@y - other.y) * (@y - other.y)

  across = @x - other.x
  up = @y - other.y
  across * across + up * up
}

// Rounds down.
pub fn Vector.distance(self, other: Vector) -> Size {
  claim result * result <= @squared_distance(other) < (result + 1) * (result + 1)

  @squared_distance(other).isqrt()
}

// Returns one tick's share of an amount per second.
pub fn per_tick(rate: Int) -> Int { rate / ticks_per_second }

// Moves a value toward a target by at most `step`.
pub fn approach(value: Int, target: Int, step: Size) -> Int {
  target.clamp(value - step, value + step)
}

expect Vector { x: 1, y: 1 }.distance(Vector { x: -2, y: 5 }) == 5
expect approach(0, 10, 4) == 4 and approach(8, 10, 4) == 10 and approach(0, -10, 4) == -4

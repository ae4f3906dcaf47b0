// Aiming a throw, and how the egg flies.
import ./arrow { Arrow }
import ./motion { Vector, per_tick }

// This is far below real gravity, so that a throw lasts long enough to run under.
const gravity = 3600

// An aim is counted in notches, each of which adds this much speed.
const notch = 250
type Forward = Int where 4 <= it <= 28
type Upward = Int where -4 <= it <= 28

pub data Aim { forward: Forward = 16, upward: Upward = 14 }

pub fn Aim.nudge(edit self, arrow: Arrow) {
  match arrow {
    :left => @forward = Forward.of(@forward - 1) else @forward
    :right => @forward = Forward.of(@forward + 1) else @forward
    :down => @upward = Upward.of(@upward - 1) else @upward
    :up => @upward = Upward.of(@upward + 1) else @upward
  }
}

pub fn Aim.velocity(self) -> Vector { Vector { x: @forward * notch, y: @upward * notch } }

pub data Flight { position: Vector, velocity: Vector }

// Returns the flight one tick later.
pub fn Flight.next(self) -> Flight {
  // Only gravity acts on it, and it moves at its velocity, to within a millimeter.
  claim result.velocity.x == @velocity.x and result.velocity.y == @velocity.y - 120
  claim -30 < 30 * (result.position.x - @position.x) - @velocity.x < 30
  claim -30 < 30 * (result.position.y - @position.y) - (@velocity.y - 60) < 30

  velocity = Vector { x: @velocity.x, y: @velocity.y - per_tick(gravity) }

  // Using the tick's average speed keeps it on a true parabola.
  step = Vector { x: per_tick(velocity.x), y: per_tick((@velocity.y + velocity.y) / 2) }
  Flight { position: @position.plus(step), velocity }
}

pub fn Flight.has_landed(self) -> Bool { @position.y <= 0 }

// Returns the flight at each tick, from now until it hits the ground.
pub fn Flight.path(self) -> List<Flight> {
  claim result.size > 0 and result[0] == self
  claim every i in 1..result.size { result[i] == result[i - 1].next() }
  claim every i in 0..result.size { result[i].has_landed() == (i == result.size - 1) }

  var path: List<Flight> = [self]
  while not path[path.size - 1].has_landed() { path.push(path[path.size - 1].next()) }
  path
}

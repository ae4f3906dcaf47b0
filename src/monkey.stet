// A capuchin on its own bough. It can run along it, leap from it and press it down, but it never
// leaves it for another, and never falls off.
import ./arrow { Arrow }
import ./bough { Bough, deepest_sag }
import ./motion { Vector, approach, per_tick }

pub const run_speed = 4000

// The change in its speed in one tick.
const agility = 1000
const leap_speed = 4500
const gravity = 7500

// How far its hands are above its feet.
pub const hand_height = 1250

// Its upward reach is short, so that it doesn't grab a throw that's meant to pass overhead.
const reach_above = 500
const reach_ahead = 1000

// This takes in its back and tail, so an egg that's seen to hit the monkey is caught.
const reach_behind = 1500

// Loads on the bough.
const weight = 5000
const press_load = 21_000
const press_ticks = 15

// A terminal doesn't report a key's release, so a monkey keeps its pace until it's told otherwise.
pub table Pace | speed: Int {
  left         | -run_speed
  still        | 0
  right        | run_speed
}

pub type Footing = perched | airborne(height: Int, rise: Int)

pub type Monkey {
  pub readonly bough: Bough,
  pub readonly x: Int,
  pub readonly speed: Int = 0,
  pub readonly footing: Footing = :perched,
  pub readonly pace: Pace = :still,
  // Whether the tip of its bough cut its last step short.
  pub readonly has_hit_tip: Bool = false,
  press_ticks_left: Size = 0,
}
  claim @bough.root.x <= @x <= @bough.root.x + @bough.length
  claim if @has_hit_tip { @x == @bough.root.x + @bough.length and @speed == 0 }

// It starts at rest, at the trunk's end of the bough, with all of its length to run along.
pub fn Monkey.new(take bough: Bough) -> Monkey {
  bough.settle(weight)
  Monkey { x: bough.root.x, bough }
}

pub fn Monkey.feet(self) -> Vector {
  Vector { x: @x, y: if @footing is :airborne(height, _) { height } else { @bough.height() } }
}

pub fn Monkey.hands(self) -> Vector { @feet().plus(Vector { x: 0, y: hand_height }) }

pub fn Monkey.velocity(self) -> Vector {
  Vector { x: @speed, y: if @footing is :airborne(_, rise) { rise } else { @bough.rise } }
}

pub fn Monkey.can_reach(self, point: Vector) -> Bool {
  claim result == (-1500 <= point.x - @x <= 1000 and 0 <= point.y - @feet().y <= 1750)

  -reach_behind <= point.x - @x <= reach_ahead and @feet().y <= point.y <= @hands().y + reach_above
}

pub fn Monkey.is_pressing(self) -> Bool { @press_ticks_left > 0 }

pub fn Monkey.steer(edit self, arrow: Arrow) {
  match arrow {
    :left => @pace = if @pace is :right { :still } else { :left }
    :right => @pace = if @pace is :left { :still } else { :right }
    :up => @leap()
    :down => @press_ticks_left = press_ticks
  }
}

pub fn Monkey.halt(edit self) { @pace = :still }

// A rising bough adds its speed to the leap, and every leap kicks the bough down.
fn Monkey.leap(edit self) {
  if @footing is :airborne(_, _) { return }
  @footing = :airborne(@bough.height(), leap_speed + max(@bough.rise, 0))
  @bough.rise -= leap_speed / 2
  @press_ticks_left = 0
}

pub fn Monkey.tick(edit self) {
  // It never sets off by itself.
  claim if old @pace is :still { @pace is :still and (old @speed != 0 or @x == old @x) }

  // The velocity that a catch and a throw go by is how it really moves. It only differs on a tick
  // that stops it short: at the end of its bough, at a landing or at the bough's deepest bend.
  claim @hands().x == (old self).hands().x + per_tick(@velocity().x)
    or (@velocity().x == 0 and (@x == @bough.root.x or @x == @bough.tip_x()))
  claim @hands().y == (old self).hands().y + per_tick(@velocity().y)
    or (old @footing is :airborne(_, _) and @footing is :perched)
    or (@velocity().y == 0 and @bough.sag == deepest_sag)

  @run()
  @bough.tick(@load())
  @fall()
  if @is_pressing() { @press_ticks_left -= 1 }
}

fn Monkey.run(edit self) {
  @speed = approach(@speed, @pace.speed, agility)
  wanted = @x + per_tick(@speed)
  @x = wanted.clamp(@bough.root.x, @bough.tip_x())
  @has_hit_tip = wanted > @x
  if @x != wanted { (@speed, @pace) = (0, :still) }
}

fn Monkey.load(self) -> Int {
  if @footing is :airborne(_, _) { return 0 }
  @bough.leverage(weight, @x) + if @is_pressing() { press_load } else { 0 }
}

fn Monkey.fall(edit self) {
  :airborne(height, rise) = @footing else return
  next_rise = rise - per_tick(gravity)
  next_height = height + per_tick(next_rise)
  if next_height > @bough.height() {
    @footing = :airborne(next_height, next_rise)
  } else {
    // The monkey is much heavier than the bough, so the bough takes on its speed.
    @footing = :perched
    @bough.rise = next_rise
  }
}

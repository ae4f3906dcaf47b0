// The egg's mother. She gets faster for as long as the chase lasts, so every run ends.
import ./motion { Vector, approach, meter, per_tick, ticks_per_second }

const head_start = 12 * meter
const first_speed = 700

// What she gains in each second of the chase.
const acceleration = 15

// She's never left far behind: past this gap, she also closes half of the rest each second.
const longest_gap = 12 * meter
const climb_speed = 2500

// How far above or below her beak she can take the egg, which is about half of the egg as it's
// drawn.
const reach = 500

pub type Bird { pub readonly position: Vector, chase_ticks: Size = 0 }

pub fn Bird.behind(egg: Vector) -> Bird {
  Bird { position: egg.plus(Vector { x: -head_start, y: meter }) }
}

pub fn Bird.gap_to(self, egg: Vector) -> Int { egg.x - @position.x }

// A lob climbs faster than she does, so being level with the egg isn't enough.
pub fn Bird.has_reached(self, egg: Vector) -> Bool {
  @gap_to(egg) == 0 and (egg.y - @position.y).abs() <= reach
}

pub fn Bird.chase(edit self, egg: Vector) {
  // She flies forward until she's level with the egg, and closes on its height.
  claim @position.x == egg.x or old @position.x < @position.x < egg.x
  claim @position.y == egg.y or (egg.y - @position.y).abs() < (egg.y - old @position.y).abs()

  @chase_ticks += 1
  speed = first_speed + acceleration * @chase_ticks / ticks_per_second
  hurry = max(@gap_to(egg) - longest_gap, 0) / 2
  @position = Vector {
    // She never overshoots.
    x: min(@position.x + per_tick(speed + hurry), egg.x),
    y: approach(@position.y, egg.y, per_tick(climb_speed)),
  }
}

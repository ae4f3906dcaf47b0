// The line of monkeys through the treetops, and which of them a throw is meant for.
import random
import ./bough { Bough, Stiffness }
import ./flight { Flight }
import ./monkey { Monkey }
import ./motion { Vector, meter }

const first_bough = Bough { root: Vector { x: 0, y: 4500 }, length: 3500, stiffness: 18 }
const lowest_bough = 2500
const highest_bough = 6000
const steepest_step = 1500

// Adds monkeys until there's one at `x` or beyond.
pub fn extend_to(edit troop: List<Monkey>, x: Int, edit rng: random.Rng) {
  claim troop.size > 0 and (old troop).is_prefix_of(troop)
  claim troop[troop.size - 1].x >= x
  claim every i in (old troop).size..troop.size { troop[i].pace is :still }

  if troop.is_empty() { troop.push(Monkey.new(first_bough)) }
  while troop[troop.size - 1].bough.root.x < x {
    troop.push(Monkey.new(bough_after(troop[troop.size - 1].bough, edit rng)))
  }
}

fn bough_after(previous: Bough, edit rng: random.Rng) -> Bough {
  low = max(previous.root.y - steepest_step, lowest_bough)
  high = min(previous.root.y + steepest_step, highest_bough)
  Bough {
    root: Vector { x: previous.tip_x() + rng.between(1750, 3000), y: rng.between(low, high) },
    length: rng.between(4 * meter, 5500),
    stiffness: Stiffness(rng.between(14, 22)),
  }
}

// Returns the square of the gap between a point and the nearest place that the egg will be.
pub fn squared_gap(path: [Flight], point: Vector) -> Int {
  require path.size > 0

  claim every step in path { result <= step.position.squared_distance(point) }
  claim any step in path { result == step.position.squared_distance(point) }

  var gap = path[0].position.squared_distance(point)
  for step in path { gap = min(gap, step.position.squared_distance(point)) }
  gap
}

// Returns the monkey, other than the thrower, whose hands are nearest the path. A tie goes to the
// one that's further from the bird.
pub fn nearest_to(path: [Flight], troop: [Monkey], thrower: Size) -> Size {
  require path.size > 0, troop.size >= 2

  claim result < troop.size and result != thrower
  claim every other in 0..troop.size {
    other == thrower
      or squared_gap(path, troop[result].hands()) <= squared_gap(path, troop[other].hands())
  }

  claim every later in result + 1..troop.size {
    later == thrower
      or squared_gap(path, troop[result].hands()) < squared_gap(path, troop[later].hands())
  }

  var nearest: Size = if thrower == 0 { 1 } else { 0 }
  var smallest = squared_gap(path, troop[nearest].hands())
  for index, monkey in troop {
    invariant nearest < troop.size and smallest == squared_gap(path, troop[nearest].hands())

    // The prover can find this by itself, but it's why the answer is the nearest.
    invariant every other in 0..index {
      other == thrower or smallest <= squared_gap(path, troop[other].hands())
    }

    gap = squared_gap(path, monkey.hands())
    if index != thrower and gap <= smallest { (nearest, smallest) = (index, gap) }
  }

  nearest
}

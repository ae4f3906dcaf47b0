fn grown(seed: Int, x: Int) -> List<Monkey> {
  var troop = List<Monkey>(), rng = random.new(seed)
  extend_to(edit troop, x, edit rng)
  troop
}

// Each of these has its hands at a height of 5000.
fn standing_at(places: [Int]) -> List<Monkey> {
  places.map(x => Monkey.new(Bough { root: Vector { x, y: 4000 }, length: 4000, stiffness: 20 }))
}

fn through(points: [(Int, Int)]) -> List<Flight> {
  points.map(((x, y)) => Flight { position: Vector { x, y }, velocity: Vector { x: 0, y: 0 } })
}

test "boughs are in order, apart and off the ground" (seed: Int) {
  troop = grown(seed, 200 * meter)
  expect troop[troop.size - 1].x >= 200 * meter
  for index in 1..troop.size {
    (previous, bough) = (troop[index - 1].bough, troop[index].bough)
    expect bough.root.x > previous.tip_x() and 2500 <= bough.root.y <= 6000
  }
}

test "a seed gives the same forest, however it's explored" (seed: Int) {
  var troop = List<Monkey>(), rng = random.new(seed)
  for x in 0..=100 { extend_to(edit troop, x * meter, edit rng) }
  expect troop == grown(seed, 100 * meter)
}

test "the whole path counts, and not just where it ends" {
  path = through([(0, 5000), (6000, 5200), (12_000, 0)])
  expect nearest_to(path, standing_at([0, 6000, 12_000]), thrower: 0) == 1
}

test "the thrower is never picked, though the path starts in its hands" {
  expect nearest_to(through([(6000, 5000)]), standing_at([0, 6000, 90_000]), thrower: 1) == 0
}

test "a tie goes to the monkey that's further from the bird" {
  expect nearest_to(through([(9000, 5000)]), standing_at([0, 6000, 12_000]), thrower: 0) == 2
}

fn resting() -> Monkey {
  Monkey.new(Bough { root: Vector { x: 1000, y: 4000 }, length: 5000, stiffness: 18 })
}

// Lets time pass, and returns the height of its feet at each tick.
fn Monkey.wait(edit self, ticks: Int) -> List<Int> {
  var heights = List<Int>()
  for _ in 0..ticks {
    @tick()
    heights.push(@feet().y)
  }

  heights
}

// Returns whether its next step would take it past the tip, if the bough were longer.
pub fn would_pass_tip(monkey: Monkey) -> Bool {
  var free = Monkey { ..monkey, bough: Bough { ..monkey.bough, length: monkey.bough.length * 2 } }
  free.tick()
  free.x > monkey.bough.tip_x()
}

test "a monkey's weight bends its bough, which then holds still" {
  var monkey = resting()
  expect monkey.feet().y == 3723
  expect monkey.wait(60).all(height => height == 3723)
}

test "it runs until the tip, where the bough bends twice as far" {
  var monkey = resting()
  monkey.steer(:right)
  _ = monkey.wait(4)
  expect monkey.velocity().x == 4000
  _ = monkey.wait(200)
  expect monkey.x == 6000 and monkey.velocity().x == 0
  expect 540 <= monkey.bough.sag <= 570
}

test "the opposite arrow stops it, and a second press turns it around" {
  var monkey = resting()
  monkey.steer(:right)
  _ = monkey.wait(20)
  monkey.steer(:left)
  _ = monkey.wait(4)
  expect monkey.speed == 0
  monkey.steer(:left)
  _ = monkey.wait(4)
  expect monkey.speed == -4000
}

test "a press dips the bough, which springs back past its rest and settles" {
  var monkey = resting()
  rest = monkey.feet().y
  monkey.steer(:down)
  _ = monkey.wait(8)
  expect monkey.velocity().y < -2500

  heights = monkey.wait(200)
  expect heights.any(height => height < rest - 1000) and heights.any(height => height > rest + 250)
  expect (monkey.feet().y - rest).abs() < 20
}

test "a leap can't be repeated in the air, and its landing dips the bough" {
  var monkey = resting(), eager = resting()
  rest = monkey.feet().y
  monkey.steer(:up)
  eager.steer(:up)
  expect monkey.wait(10) == eager.wait(10)
  eager.steer(:up)

  heights = monkey.wait(60)
  expect heights == eager.wait(60)
  expect heights.any(height => height > rest + 1000)
  expect heights.min() == rest - 380
  expect monkey.footing is :perched
}

test "a leap from a rising bough goes higher" {
  var plain = resting(), sprung = resting()
  sprung.steer(:down)
  _ = sprung.wait(30)
  plain.steer(:up)
  sprung.steer(:up)
  expect sprung.wait(60).max() is some(high) and plain.wait(60).all(height => height + 500 < high)
}

test "its velocity is how it moves, as it runs, dips or leaps" {
  var monkey = resting()
  monkey.steer(each(:right, :down, :up))
  _ = monkey.wait(5)
  before = monkey.hands()
  monkey.tick()
  velocity = monkey.velocity()
  expect monkey.hands().minus(before) == Vector { x: velocity.x / 30, y: velocity.y / 30 }
  expect velocity.distance(Vector { x: 0, y: 0 }) > 2000
}

test "it reaches from its tail to a meter ahead, and from its feet to just above its hands" {
  monkey = resting()
  for (x, y) in [(-500, 3723), (2000, 5473)] { expect monkey.can_reach(Vector { x, y }) }
  for (x, y) in [(-501, 4000), (2001, 4000), (1000, 3722), (1000, 5474)] {
    expect not monkey.can_reach(Vector { x, y })
  }
}

test "pumping the lowest, softest bough at its tip never touches the ground" {
  var monkey = Monkey.new(Bough { root: Vector { x: 0, y: 2500 }, length: 4000, stiffness: 14 })
  (period, presses, leaps) = (each(10..70), each(1, 10), each(false, true))

  // The longest flight lasts about six seconds, and only a catcher can be steered.
  for tick in 0..200 {
    monkey.steer(:right)
    if tick % period < presses { monkey.steer(:down) }
    if leaps and tick % period == period / 2 { monkey.steer(:up) }
    monkey.tick()
    expect monkey.feet().y > 0
  }
}

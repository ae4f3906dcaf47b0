const shoulder = Vector { x: 0, y: 5000 }

test "each arrow moves the aim a notch, and stops at the end of its range" {
  var aim = Aim {}
  aim.nudge(:right)
  aim.nudge(:down)
  expect aim.velocity() == Vector { x: 4250, y: 3250 }

  for _ in 0..50 {
    aim.nudge(:left)
    aim.nudge(:up)
  }

  expect aim.velocity() == Vector { x: 1000, y: 7000 }
}

test "every throw lands within 25 cm of where the textbook parabola does" (aim: Aim) {
  velocity = aim.velocity()
  (across, up) = (F64(velocity.x), F64(velocity.y))
  seconds = (up + (up * up + 2.0 * 3600.0 * 5000.0).sqrt()) / 3600.0
  path = Flight { position: shoulder, velocity }.path()
  expect (F64(path[path.size - 1].position.x) - across * seconds).abs() <= 250.0
}

test "the egg lands at the ground, and not above it" {
  velocity = Vector { x: 1000, y: -5000 }
  expect not Flight { position: Vector { x: 0, y: 1 }, velocity }.has_landed()
  expect Flight { position: Vector { x: 0, y: 0 }, velocity }.has_landed()
}

test "an egg on the ground goes nowhere" {
  landed = Flight { position: Vector { x: 3, y: 0 }, velocity: Aim {}.velocity() }
  expect landed.path() == [landed]
}

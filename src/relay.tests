import ./players { aim_at, pass_running, pass_standing, set_aim, throw_and_catch, wait }

test "a throw hands control to the highlighted monkey at once" (seed: Int, aim: Aim) {
  var relay = Relay.new(seed)
  set_aim(edit relay, aim)
  plan = relay.plan() else panic("the first monkey has the egg")
  relay.throw()
  expect relay.player == plan.receiver and relay.player != 0
  expect not relay.is_holding(0) and not relay.is_holding(relay.player)
}

test "the egg flies along the path that was shown" (seed: Int, aim: Aim) {
  var relay = Relay.new(seed)
  set_aim(edit relay, aim)
  plan = relay.plan() else panic("the first monkey has the egg")
  relay.throw()
  for step in plan.path {
    if relay.egg is :held { return }
    expect relay.egg_position() == step.position
    relay.tick()
  }

  expect relay.egg is :lost(:dropped, _)
}

test "a long throw skips a monkey" {
  var relay = Relay.new(1)
  aim_at(edit relay, places: 2, lead: 0, forward: 22)
  expect relay.plan()?.receiver == 2
}

test "arrows move the catcher, and not the aim, while the egg flies" {
  var relay = Relay.new(1)
  relay.throw()
  relay.steer(:right)
  relay.tick()
  expect relay.aim == Aim {} and relay.troop[1].speed > 0 and relay.troop[0].speed == 0
}

test "running with the egg softens a catch" (seed: Int) {
  var standing = Relay.new(seed), running = Relay.new(seed)
  pass_standing(edit standing)
  pass_running(edit running)
  expect standing.is_holding(1) and running.is_holding(1)
  expect standing.shell.damage > running.shell.damage
}

test "dipping the bough softens the catch of a steep lob" (seed: Int) {
  var running = Relay.new(seed)
  aim_at(edit running, places: 2, lead: 1500, forward: 18)
  var dipping = copy running
  throw_and_catch(edit running, :run)
  throw_and_catch(edit dipping, :run_and_dip)
  expect running.is_holding(2) and dipping.is_holding(2)
  expect running.shell.damage > dipping.shell.damage
}

test "a catch scores the catcher's distance from the start" {
  var relay = Relay.new(1)
  pass_standing(edit relay)
  expect relay.distance == relay.troop[1].bough.root.x
}

test "a miss ends the run, and scores nothing" {
  var relay = Relay.new(1)
  set_aim(edit relay, Aim { forward: 4, upward: 0 })
  relay.throw()
  wait(edit relay, 3)
  expect relay.egg is :lost(:dropped, _) and relay.distance == 0 and relay.shell.damage == 0
}

test "enough clumsy catches break the egg, and each leaves a crack" {
  var relay = Relay.new(1)
  while relay.egg is :held { pass_standing(edit relay) }
  expect relay.egg is :lost(:cracked, _) and relay.shell.damage >= 100
  expect relay.shell.cracks.map(crack => crack.distance)
    == relay.troop[1..=relay.player].map(monkey => monkey.x)
}

test "the bird waits for the first throw" {
  var relay = Relay.new(1)
  wait(edit relay, 120)
  expect relay.is_holding(0) and relay.bird == Relay.new(1).bird
}

test "the bird takes the egg back from a holder who dawdles, and the score stands" {
  var relay = Relay.new(1)
  pass_standing(edit relay)
  wait(edit relay, 12)
  expect relay.is_holding(1)
  wait(edit relay, 6)
  expect relay.egg is :lost(:reclaimed, _) and relay.distance == relay.troop[1].x
}

test "a good player who takes two seconds to aim gets a long way, but not away" {
  var relay = Relay.new(each(0..5))
  while relay.egg is :held {
    wait(edit relay, 2)
    if relay.egg is :held { pass_running(edit relay) }
  }

  expect relay.distance > 100 * meter and relay.egg is :lost(:reclaimed | :cracked, _)
}

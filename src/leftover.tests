// Plays hasty throws through the view, with the keys that a player would press.
import ./coach { Player }
import ./flight { Aim }
import ./monkey { Monkey }
import ./screen { down, left, right, up }

fn Player.catcher(self) -> Monkey { @screen.app.relay.troop[@screen.app.relay.player] }

fn Player.hesitate(edit self, ticks: Int) {
  for _ in 0..ticks { @screen.app.tick() }
}

// Presses the keys that make seed 7's first aim a free catch.
fn Player.run_and_dip(edit self) {
  @press_at(38, right)
  @press_at(57, down)
}

test "leftovers don't move the catcher, the aim or a cue, and the catch is still free" {
  var player = Player(each(true, false))
  player.press("{left}{right} ")
  for tick in [0, 7, 14] {
    _ = player.cues_at(tick)
    before = player.screen.render().text()
    player.press(right)
    expect player.screen.render().text() == before
    expect player.catcher().pace is :still and player.screen.app.relay.aim == Aim {}
  }

  expect player.cues_at(14) == "→ •••••• ↓ ••••••"
  player.run_and_dip()
  expect player.cues_at(57) == "→ good ↓ good" and player.finish() == (0, 9)
}

test "from tick 15 the arrow works as usual" {
  var player = Player(true)
  player.press("{left}{right} ")
  player.press_at(15, right)
  expect player.catcher().pace is :right and player.cues_at(15).starts_with("→ early")
  player.run_and_dip()
  expect player.finish() == (39, 11)
}

test "a throw is hasty 10 ticks after the last aiming press, and not 11" {
  (ticks, ending) = each((10, (0, 9)), (11, (38, 11)))
  var player = Player(true)
  player.press(left + right)
  player.hesitate(ticks)
  player.press(" ")
  player.press_at(3, right)
  player.run_and_dip()
  expect player.finish() == ending
}

test "another arrow works at once, and doesn't end the 15 ticks" {
  var player = Player(true)
  player.press("{down}{up} ")
  player.press_at(3, each(up + down, down + up))
  expect player.catcher().is_pressing() and player.catcher().footing is :perched
  expect player.cues_at(3).ends_with("↓ early")
  player.press_at(5, up)
  expect player.catcher().footing is :perched
}

test "a leftover dip doesn't spoil a catch that's made standing still" {
  var player = Player(true)
  player.press("{down.repeat(6)} ")
  player.press_at(14, down)
  expect not player.catcher().is_pressing() and player.finish() == (18, 6)
}

test "a press at the aim's limit is an aiming press too" {
  has_last_tap = each(true, false)
  var player = Player(true)
  player.press(up.repeat(14))
  player.hesitate(30)
  if has_last_tap { player.press(up) }
  player.press(" ")
  player.press_at(2, up)
  expect (player.catcher().footing is :perched) == has_last_tap
}

test "a pause before the throw has no ticks, and no aiming presses" {
  var player = Player(true)
  player.press("{left}{right}p")
  player.screen.wait(2s)
  player.press("{up}p ")
  player.press_at(3, right)
  player.run_and_dip()
  expect player.finish() == (0, 9)
}

test "neither a pause in the flight nor another Space changes the 15 ticks" {
  (tick, pace) = each((14, "still"), (15, "right"))
  var player = Player(true)
  player.press("{left}{right} ")
  player.press_at(7, " p")
  player.screen.wait(2s)
  player.press("p")
  player.press_at(tick, right)
  expect player.catcher().pace.name == pace
}

// Carries the egg near enough to the third monkey for a hasty throw that's caught before tick 15.
fn Player.pass_quickly(edit self) {
  @press(" ")
  @press_at(36, right)
  @press_at(55, down)
  _ = @finish()
  @hesitate(30)
  @press("{right.repeat(12)}{down.repeat(8)} ")
  _ = @cues_at(13)
  expect @screen.app.relay.is_holding(2)
  _ = @finish()
}

test "if the egg is caught before tick 15, the arrow aims again at once" {
  var player = Player(true)
  player.pass_quickly()
  player.press(down)
  expect player.screen.app.relay.aim == Aim { forward: 28, upward: 5 }
}

test "each catch starts with no aiming press" {
  var player = Player(true)
  player.pass_quickly()
  player.press(" {down}")
  expect player.screen.app.relay.egg is :flying(_) and player.catcher().is_pressing()
}

test "a new run starts with no aiming press" {
  var player = Player(true)
  player.press("{up}r ")
  player.press_at(2, up)
  expect player.catcher().footing is :airborne(_, _)
}

test "a leftover that arrives just as tick 15 is due counts at tick 15" {
  var player = Player(true)
  player.press("{left}{right} ")
  _ = player.cues_at(14)
  player.screen.press_with_tick(right)
  expect player.catcher().pace is :right
}

test "the coach plans around an arrow that a hasty throw would ignore" {
  (ticks, forecast, cues) =
    each((10, " Costs up to 4.", "→ •••••• ↓ ••••••"), (11, " Costs up to 3.", "→ •••••• ↓ NOW"))

  var player = Player(true)
  player.press("{left}{left}{up}{down}")
  player.hesitate(ticks)
  expect player.line().starts_with(forecast)
  player.press(" ")
  expect player.cues_at(11) == cues
}

import ./facts { is_true_of }
import ./flight { Aim }
import ./players { aim_at }
import ./screen { Passes, Screen, down, left, right, up }

test "arrows aim before a throw, and move the catcher after it" {
  var screen = Screen()
  screen.press(up)
  expect screen.app.relay.aim == Aim { forward: 16, upward: 15 }
  screen.press(" {right}")
  screen.wait(300ms)
  expect screen.app.relay.player == 1 and screen.app.relay.troop[1].speed == 4000
}

test "r starts again in a new forest" {
  var screen = Screen()
  screen.press(" r")
  expect screen.app.relay.is_holding(0) and screen.app.relay.troop != App.new(1).relay.troop
}

test "a capital R closes the help, and starts on the next seed" {
  var screen = Screen(seed: 7), next = Screen(seed: 8)
  screen.press("P")
  expect screen.shows("Paused")
  screen.press("R")
  expect screen.render().runs() == next.render().runs()
}

test "it draws on a terminal of any size" {
  var screen = Screen(each((1, 1), (3, 2), (20, 6), (81, 25), (161, 47), (500, 20), (30, 200)))
  screen.press(" ")
  screen.wait(100ms)
  expect screen.app.relay.egg is :flying(_)
}

test "a clumsy catch is reported, and the best score outlasts the run" {
  var screen = Screen()
  aim_at(edit screen.app.relay, places: 1, lead: 0, forward: 16)
  screen.press(" ")
  expect screen.shows("Speed gap")
  screen.wait(3s)
  damage = screen.app.relay.shell.damage
  expect screen.shows("Carried 6 m   Damage {damage}/100") and screen.shows("Crack! +{damage}.")

  screen.press("{left.repeat(12)} ")
  screen.wait(6s)
  expect screen.shows("Splat") and screen.shows("1 crack: +{damage} at 6m")

  screen.press("r")
  expect screen.shows("Carried 0 m   Damage 0/100") and screen.shows("Best 6 m")
}

test "a pause stops time and the controls, until it's ended" {
  var screen = Screen()
  screen.press(" p")
  before = screen.app.relay
  screen.press("{right}{up} ")
  screen.wait(2s)
  expect screen.shows("Paused")
  expect screen.app.relay.egg == before.egg and screen.app.relay.troop == before.troop
  expect screen.app.relay.bird == before.bird

  screen.press("P")
  screen.wait(100ms)
  expect not screen.shows("Paused") and screen.app.relay.egg != before.egg
}

test "nothing can be aimed or thrown while the help is open" {
  var screen = Screen()
  screen.press("p{up} ")
  expect screen.app.relay.is_holding(0) and screen.app.relay.aim == Aim {}

  // The keys aren't saved up for later, either.
  screen.press("p")
  screen.wait(100ms)
  expect screen.app.relay.is_holding(0) and screen.app.relay.aim == Aim {}
}

test "each arrow reaches the game as itself, and moves no holder" {
  (key, aim) = each(
    (left, Aim { forward: 15, upward: 11 }),
    (right, Aim { forward: 17, upward: 11 }),
    (up, Aim { forward: 16, upward: 12 }),
    (down, Aim { forward: 16, upward: 10 }),
  )

  var screen = Screen()
  screen.press("{down.repeat(3)} ")
  screen.wait(3s)
  holder = screen.app.relay.troop[1]
  screen.press(key)
  screen.wait(300ms)
  expect screen.app.relay.is_holding(1) and screen.app.relay.aim == aim
  expect screen.app.relay.troop[1] == holder
}

test "time runs at half speed as the egg nears the catcher" {
  var screen = Screen()
  screen.press(" ")
  screen.wait(510ms)
  expect screen.app.relay.egg_position().x / 133 == 15  // It moves 133 mm in a tick.

  screen.wait(700ms)
  near = screen.app.relay.egg_position().x
  screen.wait(400ms)
  expect (screen.app.relay.egg_position().x - near) / 133 == 6
}

// No terminal that's larger than these has different words.
type Columns = Int where 40 <= it <= 100
type Rows = Int where 12 <= it <= 24
type Stage = holding | flying | over | paused

test "in any game and on any terminal, no words are cut off, and those that I need are there" (
  seed: Int,
  columns: Columns,
  rows: Rows,
  passes: Passes,
  stage: Stage,
  has_coach: Bool,
) {
  var screen = Screen((columns, rows), seed)
  if not has_coach { screen.press("c") }
  for pass in passes { screen.play(pass) }
  if stage is :flying | :over { screen.press(" ") }
  while stage is :over and screen.app.relay.egg is not :lost(_, _) { screen.tick() }
  if stage is :paused { screen.press("p") }

  relay = screen.app.relay
  has_cues = has_coach and screen.app.coach.advice(relay) is :cues(_, _)
  is_crowded = has_coach and columns < 66
  needed: List<Text> = match stage {
    :holding => match relay.last_catch {
      some(last) => [if last.damage == 0 { "A gentle catch!" } else { "Crack! +{last.damage}." }]
      none if is_crowded => ["P is for help"]
      none => ["Arrows aim", "Space throws", "P is for help"]
    }
    :flying if has_cues => ["Speed gap"]
    :flying => ["Speed gap", "→ run", "↓ dip"]
    :over => [
      "You carried the egg {relay.distance / 1000} m.",
      "Best {screen.app.best / 1000} m",
      "R starts again, Q quits.",
    ]
    :paused => [
      "← →", "↑ ↓", "Space", "run with it", "stop", "dip", "leap", "P carries on", "Q quits",
    ]
  }

  text = screen.render().text()
  expect not text.contains("…")
  for words in needed { expect text.contains(words) }
  if stage is :holding and relay.last_catch is some(last) and last.damage > 0 and not is_crowded {
    holder = relay.troop[relay.player]
    if text.contains("You ran out of branch.") {
      expect holder.x == holder.bough.tip_x() and last.catcher.x == 0
    } else {
      expect is_true_of(text, last.egg, last.catcher)
    }
  }
}

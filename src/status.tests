import ./facts { is_true_of }
import ./flight { Aim, Direction }
import ./motion { Vector }
import ./players { aim_at, pass_running, pass_standing, set_aim, throw_and_catch, wait }
import ./relay { deliver }
import ./screen { Passes, Screen, down, right }

test "the record lists every crack" {
  expect crack_record([]) == "No catch left a crack."
  expect crack_record([Crack { distance: 6900, damage: 4 }, Crack { distance: 21_000, damage: 17 }])
    == "2 cracks: +4 at 6m, +17 at 21m"
}

fn Screen.top_line(edit self) -> Text { @render().text().lines()[0] }

fn Screen.color_of(edit self, words: Str) -> Color? {
  runs = @render().runs().flat_map(row => row)
  runs.first_where(run => run.text.contains(words))?.style.color
}

test "the top line has the score, the damage, the bird and the best score" {
  var screen = Screen()
  expect screen.top_line() == " Carried 0 m   Damage 0/100 ░░░░░░░░░░   Bird 12 m behind   Best 0 m"

  for _ in 0..2 { pass_standing(edit screen.app.relay) }
  screen.tick()
  expect screen.app.relay.troop[2].x / 1000 == 13 and screen.app.relay.shell.damage == 40
  expect screen.top_line()
    == " Carried 13 m   Damage 40/100 ████░░░░░░   Bird 17 m behind   Best 13 m"
}

test "the top line has all of its words from 76 columns up" {
  (columns, line) = each(
    (75, " Carried 0 m  Damage 0  Bird 12 m  Best 0 m"),
    (76, " Carried 0 m   Damage 0/100 ░░░░░░░░░░   Bird 12 m behind   Best 0 m"),
  )

  var screen = Screen((columns, 24), seed: 7)
  expect screen.top_line() == line
}

test "the top line has the bird's true gap to the egg, held or flying, in red under 5 m" {
  var screen = Screen(), gaps = Set<Int>()
  aim_at(edit screen.app.relay, places: 1, lead: 0, forward: 16)
  screen.press(" ")
  while screen.app.relay.egg is not :lost(_, _) {
    gap = (screen.app.relay.egg_position().x - screen.app.relay.bird.position.x) / 1000
    expect screen.top_line().contains("Bird {gap} m behind")
    expect (screen.color_of("Bird") == :red) == (gap < 5)
    gaps.add(gap)
    screen.tick(5)
  }

  expect gaps.keys().sorted() == List.filled_by(16, gap => gap)
}

test "the score, the damage and the bird's gap fit on any terminal from 40 columns up" {
  var screen = Screen((each(40..=80), 12))
  while screen.app.relay.egg is :held { pass_standing(edit screen.app.relay) }
  line = screen.top_line()
  expect ["Carried 42 m", "Damage 115", "Bird 19 m"].all(words => line.contains(words))
}

test "a throw adds nothing to the top line's score until it's caught" {
  var screen = Screen()
  screen.press(" ")
  screen.wait(1s)
  expect screen.app.relay.egg_position().x > 3 * meter
  expect screen.top_line().starts_with(" Carried 0 m ") and screen.top_line().ends_with("Best 0 m")
}

test "the speed gap is how fast the egg moves as the catcher sees it, however the catcher moves" {
  var screen = Screen(), has_moved = false
  screen.press(" ")
  screen.app.relay.steer(each(Direction.right, :up, :down))
  while screen.app.relay.egg is :flying(flight) {
    catcher = screen.app.relay.troop[1].velocity()
    (across, up) = (F64(flight.velocity.x - catcher.x), F64(flight.velocity.y - catcher.y))
    speed = (across * across + up * up).sqrt().floor()
    expect screen.bottom_line().starts_with(" Speed gap {(speed / 1000.0).to_fixed(1)} m/s ")

    // It's green just when a catch would be free.
    expect (screen.color_of("Speed gap") == :green) == (speed <= 2000.0)
    has_moved = has_moved or catcher.x.abs() + catcher.y.abs() > 2000
    screen.tick()
  }

  expect has_moved
}

test "the summary says how the run ended, and gives the score" {
  var screen = Screen()
  edit relay = screen.app.relay
  pass_standing(edit relay)
  loss = each(Loss.all)
  match loss {
    :cracked => while relay.egg is :held { pass_standing(edit relay) }
    :dropped => {
      set_aim(edit relay, Aim { forward: 8, upward: 0 })
      throw_and_catch(edit relay, :stand)
    }
    :reclaimed => wait(edit relay, 20)
  }

  (title, score) = match loss {
    :cracked => ("One crack too many", 42)
    :dropped => ("Splat", 6)
    :reclaimed => ("Mother has her egg back", 6)
  }

  expect screen.shows(title) and screen.shows("You carried the egg {score} m.")
}

test "the damage counts in full past 100, and the bar stops there" {
  var screen = Screen()
  while screen.app.relay.egg is :held { pass_standing(edit screen.app.relay) }
  expect screen.app.relay.egg_position().x / 1000 == 42 and screen.app.relay.shell.damage == 115
  expect screen.top_line().starts_with(" Carried 42 m   Damage 115/100 ██████████   Bird ")
}

test "without the coach, the smallest terminal says how to throw and how to get help" {
  var screen = Screen((40, 12))
  screen.press("c")
  expect screen.shows("Space throws") and screen.shows("P is for help")
}

test "the smallest terminal has all of the help" {
  var screen = Screen((40, 12))
  screen.press("p")
  expect screen.shows(each("dip the branch", "leap", "P carries on", "Q quits"))
}

test "the help explains the coach, and leaves its line whole for C to hide and show" {
  var screen = Screen((each(40, 59, 60, 80), each(12, 13, 24)), seed: 7)
  screen.press(each("", " "))
  coached = screen.bottom_line()
  screen.press("p")
  expect ["The coach says", "NOW", "C hides or shows"].all(words => screen.shows(words))
  expect screen.bottom_line() == coached
  screen.press("c")
  expect screen.bottom_line() != coached
}

test "when a run ends, a narrow terminal has the best score and says how to start again" {
  var screen = Screen(each((40, 12), (60, 20)))
  while screen.app.relay.egg is :held { pass_standing(edit screen.app.relay) }
  screen.tick()
  expect screen.shows("R starts again, Q quits.") and screen.shows("Best 42 m")
}

// No terminal that's larger than these has different words.
type Columns = Int where 40 <= it <= 100
type Rows = Int where 12 <= it <= 24
type Stage = holding | flying | over | paused

test "in any game and on any terminal, no words are cut off, and those that I need are there" (
  seed: Int,
  columns: Columns,
  rows: Rows,
  passes: Passes,
  stage: Stage,
  has_coach: Bool,
) {
  var screen = Screen((columns, rows), seed)
  if not has_coach { screen.press("c") }
  for pass in passes { screen.play(pass) }
  if stage is :flying | :over { screen.press(" ") }
  while stage is :over and screen.app.relay.egg is not :lost(_, _) { screen.tick() }
  if stage is :paused { screen.press("p") }

  relay = screen.app.relay
  has_cues = has_coach and screen.app.coach.advice(relay) is :cues(_, _)
  is_crowded = has_coach and columns < 66
  needed: List<Text> = match stage {
    :holding => match relay.last_catch {
      some(last) => [if last.damage == 0 { "A gentle catch!" } else { "Crack! +{last.damage}." }]
      none if is_crowded => ["P is for help"]
      none => ["Arrows aim", "Space throws", "P is for help"]
    }
    :flying if has_cues => ["Speed gap"]
    :flying => ["Speed gap", "→ run", "↓ dip"]
    :over => [
      "You carried the egg {relay.distance / 1000} m.",
      "Best {screen.app.best / 1000} m",
      "R starts again, Q quits.",
    ]
    :paused => [
      "← →", "↑ ↓", "Space", "run with it", "stop", "dip", "leap", "P carries on", "Q quits",
    ]
  }

  text = screen.render().text()
  expect not text.contains("…")
  for words in needed { expect text.contains(words) }
  if stage is :holding and relay.last_catch is some(last) and last.damage > 0 and not is_crowded {
    holder = relay.troop[relay.player]
    if text.contains("You ran out of branch.") {
      expect holder.x == holder.bough.tip_x() and last.catcher.x == 0
    } else {
      expect is_true_of(text, last.egg, last.catcher)
    }
  }
}

test "a long record of cracks doesn't push the score or the keys out of the summary" {
  var screen = Screen((40, 12))
  edit relay = screen.app.relay
  while relay.egg is :held {
    aim_at(edit relay, places: 1, lead: 0, forward: 16)
    relay.throw()
    deliver(edit relay, Vector { x: 2100, y: 0 })
  }

  expect screen.shows("You carried the egg") and screen.shows("100 cracks: +1 at 6m")
  lines = screen.render().text().lines()
  best = lines.find_where(line => line.contains("│ Best")) else panic("it has no best score")
  expect lines[best - 1].replace("│", "").trim() == "127m, +1 at 134m, +1 at 140m, +1 at…"
  expect screen.shows("R starts again, Q quits.")
}

test "with 96 damage, a price of 4 may break the egg" {
  expect forecast(0, damage: 96).text == " Free catch."
  expect forecast(3, damage: 96).text == " Costs up to 3."
  expect forecast(4, damage: 96).text == " May break: up to 4."
  expect forecast(none, damage: 96).text == " No safe catch."
}

test "the forecast counts all of the egg's damage" {
  var screen = Screen()
  for _ in 0..5 { pass_standing(edit screen.app.relay) }
  aim_at(edit screen.app.relay, places: 1, lead: 0, forward: 16)
  expect screen.bottom_line().starts_with(" May break: up to ")
}

test "on the smallest terminal, the reason for a crack makes way for the forecast" {
  var screen = Screen((40, 12), seed: 7)
  screen.throw([(38, right), (55, down)])
  _ = screen.land()
  expect screen.bottom_line() == " No safe catch.  Crack! +2."
  screen.press("c")
  expect screen.bottom_line() == " Crack! +2. It fell hard."
}

test "every forecast fits on any terminal, with the words that always show after it" {
  var relay = Relay.new(1)
  (speed, needed) = each((0, "P is for help"), (1000, "A gentle catch!"), (16_000, "Crack! +94."))
  if speed > 0 {
    relay.throw()
    deliver(edit relay, Vector { x: 0, y: -speed })
  }

  verdict = relay.last_catch.map(last => Verdict.of(last, had_good_dip: false))
  price: Size? = each(none, some(0), some(5), some(99), some(120))
  for columns in 40..=110 {
    words = forecast_runs(relay, price, verdict, columns).map(run => run.text).join("")
    expect words.starts_with("{forecast(price, relay.shell.damage).text}  ")
    expect words.contains(needed) and words.char_count() <= columns

    // The other words follow where there's room.
    if columns >= 76 and relay.shell.damage > 0 {
      expect words.contains("It fell hard: dip ↓ just as it lands.")
    }

    if columns >= 100 { expect words.contains("Arrows aim, Space throws.") }
  }
}

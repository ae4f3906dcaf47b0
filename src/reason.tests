// Most of these play a catch through the view, and read its reason from the bottom line.
import ./arrow { Arrow }
import ./facts { is_true_of }
import ./flight { Aim }
import ./monkey { would_pass_tip }
import ./motion { Vector }
import ./players { aim_at, set_aim }
import ./rehearsal { Rehearsal }
import ./relay { deliver }
import ./screen { Screen, down, key_for, left, right, up }
import ./way { best_way }

// Takes the egg's velocity as a catcher who's running with it sees it.
fn verdict_on(x: Int, y: Int, damage: Size) -> Text {
  catcher = Vector { x: 4000, y: 0 }
  last = Catch { egg: catcher.plus(Vector { x, y }), catcher, damage }
  Verdict.of(last, had_good_dip: false).words(is_narrow: false)
}

test "the verdict names the larger part of the mismatch" {
  expect verdict_on(900, -900, 0) == "A gentle catch!"
  expect verdict_on(4000, -2000, 17) == "Crack! +17. It was going faster than you ran."
  expect verdict_on(-3000, -2000, 11) == "Crack! +11. You were outrunning it."
  expect verdict_on(0, -5000, 20) == "Crack! +20. It fell hard: dip ↓ just as it lands."
  expect verdict_on(0, 2300, 2) == "Crack! +2. It was climbing: leap ↑ with it."
}

// Returns the bottom line after seed 7's first throw.
fn line_after(keys: [(Int, Str)], has_coach: Bool, size: (Int, Int) = (80, 24)) -> Text {
  var screen = Screen(size, seed: 7)
  if not has_coach { screen.press("c") }
  screen.throw(keys)
  _ = screen.land()
  screen.bottom_line()
}

test "a catcher who runs too soon is told that it ran out of branch" {
  (has_coach, size) = each((true, (80, 24)), (false, (80, 24)), (false, (40, 12)))
  line = line_after([(15, right), (55, down)], has_coach, size)
  expect line.contains("Crack! +46. You ran out of branch.")
}

test "the branch isn't named once the catcher has left its tip" {
  line = line_after([(15, right), (55, down), (60, left)], has_coach: each(true, false))
  expect line.contains("Crack! +44.") and not line.contains("branch")
}

test "a catcher who leaps or runs back into the egg is told so" {
  expect line_after([(45, up)], has_coach: true).contains("Crack! +32. You rose too fast.")
  expect line_after([(15, right), (55, down), (60, left)], has_coach: true)
    .contains("Crack! +44. You ran back too fast.")
}

test "after a good dip, I'm not told to dip" {
  (size, words) = each(
    ((80, 24), "Crack! +2. It fell hard, even with a good dip."),
    ((76, 24), "Crack! +2. It fell hard, even with a good dip."),
    ((75, 24), "Crack! +2. It fell hard."),
    ((60, 20), "Crack! +2. It fell hard."),
  )

  expect line_after([(38, right), (55, down)], has_coach: each(true, false), size).contains(words)
}

test "after an early dip or none, I'm told to dip" {
  has_coach = each(true, false)
  advice = "It fell hard: dip ↓ just as it lands."
  expect line_after([(38, right), (50, down)], has_coach).contains("Crack! +30. {advice}")
  expect line_after([(38, right)], has_coach).contains("Crack! +10. {advice}")
}

test "a ↓ that aims isn't a good dip, even if the egg was caught before its window closed" {
  var screen = Screen(seed: 7)
  screen.throw([(38, right), (46, up)])
  _ = screen.land()
  screen.tick(each(0..5))
  screen.press(down + "c")
  expect screen.bottom_line().starts_with(" Crack! +25. It fell hard: dip ↓ just as it lands.")
}

test "a catcher who dips or leaps too fast isn't told that the egg climbed or fell hard" {
  (aim, key, false_words) = each(
    (Aim { forward: 22, upward: 8 }, Arrow.down, "It was climbing"),  // It falls at 1 m/s.
    (Aim { forward: 22, upward: 13 }, Arrow.up, "It fell hard"),      // It's still rising.
  )

  var screen = Screen(seed: 5)
  edit relay = screen.app.relay
  set_aim(edit relay, aim)
  relay.throw()
  for _ in 0..20 { relay.tick() }
  relay.steer(key)
  relay.steer(:right)
  while relay.egg is :flying(_) { relay.tick() }
  expect screen.shows("Crack!") and not screen.shows(false_words)
}

test "without the coach, every reason for a crack fits on any terminal" {
  var screen = Screen((each(40..=80), 12))
  screen.press("c")
  edit relay = screen.app.relay
  relay.throw()
  egg = each((9000, 0), (-9000, 0), (0, 9000), (0, -9000))
  deliver(edit relay, Vector { x: egg.0, y: egg.1 })
  line = screen.render().text().lines()[11]
  expect line.starts_with(" Crack! +47. It ") and line.ends_with(".")
}

type Speed = Int where -8000 <= it <= 8000
type Ticks = Int where 0 <= it <= 30

test "whatever I'm told about a crack is true of the egg and of my monkey" (
  across: Speed,
  upward: Speed,
  keys: [Arrow; 2],
  ticks: Ticks,
) {
  var screen = Screen()
  edit relay = screen.app.relay
  relay.throw()
  for key in keys { relay.steer(key) }
  for _ in 0..ticks { relay.tick() }
  egg = Vector { x: across, y: upward }
  deliver(edit relay, egg)
  if relay.shell.damage == 0 { return }

  catcher = relay.troop[1].velocity()
  expect is_true_of(screen.bottom_line(), egg, catcher)
}

// Returns the bottom line as it would be with the coach shown or hidden.
fn Screen.line(edit self, has_coach: Bool) -> Text {
  had_coach = replace(edit @app.coach.is_on, has_coach)
  line = @bottom_line()
  @app.coach.is_on = had_coach
  line
}

// What a player could see of a flight.
data Seen { is_stopped_at_tip: Bool = false, had_good_dip: Bool = false }

// Lets the flight end. A cue can only turn `good` at a key, so it's read at just those ticks.
fn Screen.watch_flight(edit self, key_ticks: [Int]) -> Seen {
  var seen = Seen {}
  while @flight_tick() is some(tick) {
    if key_ticks.has(tick) {
      seen.had_good_dip = @line(has_coach: true).contains("↓ good")
    }

    if would_pass_tip(@app.relay.troop[@app.relay.player]) { seen.is_stopped_at_tip = true }
    @tick()
    catcher = @app.relay.troop[@app.relay.player]
    if catcher.x < catcher.bough.tip_x() { seen.is_stopped_at_tip = false }
  }

  seen
}

// From 66 columns up, a forecast leaves room for any reason.
type Columns = Int where 66 <= it <= 86
type Lead = Int where 1000 <= it <= 5500
type RunOffset = Int where -35 <= it <= 6
type DipOffset = Int where -2 <= it <= 6
type Tick = Int where 0 <= it <= 90
type Strays = List<(Tick, Arrow)> where it.size <= 3

// The cued keys come this many ticks after their windows open, and stray ones may come at any time.
data Attempt { is_long: Bool, lead: Lead, run: RunOffset, dip: DipOffset, strays: Strays }

fn Screen.make_attempt(edit self, attempt: Attempt) -> Seen {
  aim_at(edit @app.relay, places: if attempt.is_long { 2 } else { 1 }, attempt.lead, forward: 16)
  way = best_way(Rehearsal.of(@app.relay) else panic("the egg is held"))
  var keys = List<(Int, Str)>()
  for (tick, arrow) in attempt.strays { keys.push((tick, key_for(arrow))) }
  if way?.run is some(window) { keys.push((window.opens + attempt.run, right)) }
  if way?.dip is some(window) { keys.push((window.opens + attempt.dip, down)) }
  @throw(keys)
  @watch_flight(keys.map(((tick, _)) => tick))
}

fn Screen.expect_fair_reason(edit self, seen: Seen, is_wide: Bool, has_coach: Bool) {
  line = @line(has_coach)
  last = @app.relay.last_catch else panic("the egg was caught")
  if last.damage == 0 {
    expect line.trim_suffix("  Arrows aim, Space throws.").ends_with("A gentle catch!")
  } else if seen.is_stopped_at_tip {
    expect line.contains("Crack! +{last.damage}. You ran out of branch.")
  } else {
    expect not line.contains("branch") and is_true_of(line, last.egg, last.catcher)
    fell_hard = line.contains("It fell hard")
    expect line.contains("dip ↓") == (fell_hard and not seen.had_good_dip)
    expect line.contains("good dip") == (fell_hard and seen.had_good_dip and is_wide)
  }
}

test "in any game, the reason for a crack agrees with the cues and with how my run ended" (
  seed: Int,
  columns: Columns,
  has_coach: Bool,
  attempts: [Attempt; 4],
) {
  set_time_limit(120s)
  var screen = Screen((columns, 12), seed)
  if not has_coach { screen.press("c") }
  for attempt in attempts {
    before = screen.app
    seen = screen.make_attempt(attempt)
    if screen.app.relay.egg is not :held {
      screen.app = before
      continue
    }

    screen.expect_fair_reason(seen, is_wide: columns >= 76, has_coach: true)

    // The reason stays as it is while the catcher slides to a stop, and while I aim with ↓.
    for _ in 0..10 {
      screen.expect_fair_reason(seen, is_wide: columns >= 76, has_coach: false)
      screen.app.steer(:down)
      screen.tick()
    }
  }
}

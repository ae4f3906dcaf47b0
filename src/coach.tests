import ./flight { Aim }
import ./games { Game }
import ./players { play_for_real, set_aim }
import ./relay { send_fast_bird, set_hasty_arrow }
import ./screen { Columns, Screen, down, key_for, left, right, seed_7, up }

test "the first screen has a forecast, and says how to get help" {
  var screen = seed_7(has_color: each(true, false))
  expect screen.bottom_line()
    == if screen.has_color {
      " Costs up to 2.  Arrows aim, Space throws.  P is for help."
    } else {
      " Costs up to 2.  P is for help."
    }
}

test "the forecast follows my aim, whether or not the receiver is in view" {
  (keys, words) = each(
    (right.repeat(2) + down.repeat(5), "Costs up to 6."),
    (down.repeat(6), "Costs up to 18."),
    (up.repeat(4), "Costs up to 6."),
    (up.repeat(5), "No safe catch."),
    (up.repeat(14), "Costs up to 14."),
  )

  var screen = seed_7(has_color: each(true, false))
  screen.press(keys)
  line = screen.bottom_line()
  expect line.starts_with(" {words} ") and line.contains("P is for help")
}

test "the forecast follows the bird, though nothing else has moved" {
  var screen = seed_7()
  send_fast_bird(edit screen.app.relay, gap: 1000)
  expect screen.bottom_line().starts_with(" No safe catch. ")
}

type Nudges = List<Arrow?> where it.size <= 12

test "the forecast is never out of date, as boughs bounce and I aim" (game: Game, nudges: Nudges) {
  var screen = game.screen()
  for nudge in nudges {
    match nudge {
      some(arrow) => screen.press(key_for(arrow))
      none => screen.tick()
    }

    rehearsal = Rehearsal.of(screen.app.relay) else return
    expect screen.bottom_line().contains(match best_way(rehearsal)?.price {
      none => " No safe catch. "
      some(0) => " Free catch. "
      some(price) => " up to {price}. "
    })
  }
}

test "C hides and shows the coach, even in a pause, and R keeps my choice" {
  var screen = seed_7(has_color: each(true, false))
  coached = screen.bottom_line()
  uncoached = if screen.has_color {
    " Aim just over the gold monkey.  Arrows aim, Space throws.  P is for help."
  } else {
    " Arrows aim, Space throws, P is for help"
  }

  screen.press("c")
  expect screen.bottom_line() == uncoached
  screen.press("pCp")
  expect screen.bottom_line() == coached
  screen.press("cr")
  expect screen.bottom_line() == uncoached
  screen.press("cr")
  expect screen.bottom_line() != uncoached and screen.app.coach.is_on
}

test "the cues count down to NOW, and a key that's in time is good" {
  var screen = seed_7(has_color: each(true, false))
  screen.throw([(38, right), (57, down)])
  expect screen.bottom_line() == " Speed gap 5.3 m/s   → ••••••  ↓ ••••••"
  expect screen.cues_at(30) == "→ •• ↓ ••••••"
  expect screen.cues_at(31) == "→ •• ↓ ••••••" and screen.cues_at(32) == "→ • ↓ ••••••"
  expect screen.cues_at(35) == "→ • ↓ •••••" and screen.cues_at(36) == "→ NOW ↓ •••••"
  expect screen.cues_at(38) == "→ good ↓ •••••"
  expect screen.cues_at(60) == "→ good ↓ good" and screen.land() == (0, 9)
}

test "keys at the start of their windows cost the whole price" {
  var screen = seed_7(has_color: each(true, false))
  screen.throw([(36, right), (55, down)])
  expect screen.land() == (2, 10)
}

test "a window that passes with no press is late" {
  var screen = seed_7(has_color: each(true, false))
  screen.throw()
  expect screen.cues_at(40) == "→ NOW ↓ ••••" and screen.cues_at(41) == "→ late ↓ ••••"
  expect screen.cues_at(54) == "→ late ↓ •"
  for tick in 55..=59 { expect screen.cues_at(tick) == "→ late ↓ NOW" }
  expect screen.cues_at(60) == "→ late ↓ late" and screen.land() is none
}

test "a key that's a tick early is called early, and the egg is still caught" {
  var screen = seed_7(has_color: each(true, false))
  screen.throw([(35, right), (57, down)])
  expect screen.cues_at(58) == "→ early ↓ good" and screen.land() is not none
}

test "only a key's first press counts" {
  (first, second, word) = each((35, 38, "early"), (40, 41, "good"), (41, 42, "late"))
  var screen = seed_7()
  screen.throw([(first, right), (second, right)])
  expect screen.cues_at(43) == "→ {word} ↓ •••"
}

test "no other key changes a cue, and nor does an arrow in a pause" {
  var screen = seed_7()
  screen.throw([(36, each(left, up, " ", "cc", "p{right}{down}p"))])
  expect screen.cues_at(36) == "→ NOW ↓ •••••"
}

test "a way with one key has one cue, which the arrows that aimed don't touch" {
  var screen = seed_7(has_color: each(true, false))
  screen.press(right.repeat(2) + down.repeat(5))
  screen.throw([(34, right)])
  expect screen.cues_at(31) == "→ •" and screen.cues_at(32) == "→ NOW"
  expect screen.land() is some((3, _))
}

test "a way with no keys says to stand still, and the next forecast comes before the crack" {
  var screen = seed_7(has_color: each(true, false))
  screen.press(down.repeat(6))
  screen.throw()
  expect screen.bottom_line() == " Speed gap 4.5 m/s   Stand still"
  expect screen.land() == (18, 6)
  expect screen.bottom_line().starts_with(" No safe catch.  Crack! +18.")
}

test "with no safe way I can still throw, and the line lists the keys" {
  var screen = seed_7(has_color: each(true, false))
  screen.press(up.repeat(5))
  screen.throw()
  expect screen.app.relay.player == 2
  line = screen.bottom_line()
  screen.press("c")
  expect line.contains("→ run") and line == screen.bottom_line() and screen.land() is none
}

test "both keys may have the same window" {
  (tick, ending) = each((105, (14, 16)), (107, (10, 15)))
  var screen = seed_7(has_color: each(true, false))
  screen.press(up.repeat(14))
  screen.throw()
  expect screen.cues_at(104) == "→ • ↓ •" and screen.cues_at(105) == "→ NOW ↓ NOW"
  expect screen.fly_to(tick) == tick
  screen.press(right + down)
  expect screen.land() == ending
}

test "a hidden coach follows the flight, and can be shown partway through" {
  var screen = seed_7(has_color: each(true, false))
  screen.press("c")
  screen.throw([(38, right), (57, down)])
  expect screen.cues_at(50).starts_with("→ run")
  screen.press("c")
  expect screen.cues_at(50) == "→ good ↓ ••"
  expect screen.land() == (0, 9)
  screen.press("cr")
  words = if screen.has_color { " Aim just over" } else { " Arrows aim" }
  expect screen.bottom_line().starts_with(words)
}

test "the cues keep their columns, even as the speed gap passes 10 m/s" {
  (forward, has_run) = each((24, true), (28, false))
  var screen = seed_7(has_color: each(true, false)), gauge_widths = Set<Int>()
  set_aim(edit screen.app.relay, Aim { forward, upward: 28 })
  screen.throw()
  while screen.app.relay.egg is :flying(_) {
    line = screen.bottom_line()
    expect line.char_list().find('→') == if has_run { some(21) } else { none }
    expect line.char_list().find('↓') == 31
    gauge_widths.add(line.cut_text("m/s").0.size)
    screen.tick()
  }

  // The harder throw is caught before it's that fast.
  expect gauge_widths.size == if forward == 24 { 2 } else { 1 }
}

// Returns the price that the bottom line gives, or none if it says that no catch is safe.
fn price_in(line: Str) -> Int? {
  if line.starts_with(" Free catch.") { return 0 }
  (try line.cut_text("up to ").1).cut('.').0.to_int()
}

type Delay = Int where 0 <= it <= 4

// Throws, and presses each key once its cue has read NOW for so many ticks. Returns the catch's
// cost, or none if there was no catch.
fn Screen.obey_cues(edit self, delays: [Delay; 2]) -> Int? {
  before = @app.relay
  var waits: [Int; 2] = [delays[0], delays[1]]
  @throw()
  while @app.relay.egg is :flying(_) {
    line = @bottom_line()
    for at, (words, key) in [("→ NOW", right), ("↓ NOW", down)] {
      if not line.contains(words) { continue }
      if waits[at] == 0 { @press(key) }
      waits[at] -= 1
    }

    @tick()
  }

  if @app.relay.last_catch == before.last_catch and @app.relay.egg is not :held { return none }
  @app.relay.shell.damage - before.shell.damage
}

test "if I press each key while it reads NOW, I catch the egg for no more than the forecast" (
  game: Game,
  columns: Columns,
  delays: [[Delay; 2]; 3],
) {
  set_time_limit(120s)
  var screen = game.screen((columns, 12))

  // The later throws are made on the tick of the catch, while the holder runs and bounces.
  for pair in delays {
    price = price_in(screen.bottom_line()) else return
    expect screen.obey_cues(pair) is some(cost) and cost <= price
  }
}

test "the coach plans around an arrow that a hasty throw would ignore" {
  (ticks, forecast, cues) =
    each((10, " Costs up to 4.", "→ •••••• ↓ ••••••"), (11, " Costs up to 3.", "→ •••••• ↓ NOW"))

  var screen = seed_7()
  screen.press("{left}{left}{up}{down}")
  screen.tick(ticks)
  expect screen.bottom_line().starts_with(forecast)
  screen.throw()
  expect screen.cues_at(11) == cues
}

test "a hasty forecast allows for the leftovers when the bird is close too" {
  var screen = seed_7()
  send_fast_bird(edit screen.app.relay, gap: 3500)
  screen.press(left + left + up + down)
  expect screen.bottom_line().starts_with(" Costs up to 10.")
  set_hasty_arrow(edit screen.app.relay, none)
  expect screen.bottom_line().starts_with(" Costs up to 3.")
}

test "a hasty forecast doesn't offer a price that's only safe while an arrow is ignored" {
  var screen = seed_7(has_color: each(true, false))
  screen.press(down.repeat(10) + right.repeat(7))
  for _ in 0..=11 {
    expect screen.bottom_line().starts_with(" Costs up to 20.")
    screen.tick()
  }
}

test "a hasty throw at that price has its cues, and can still be a free catch" {
  var screen = seed_7()
  screen.press(down.repeat(10) + right.repeat(7))
  var obedient = copy screen
  screen.throw()
  for tick in 19..=24 {
    expect (screen.cues_at(tick) == "→ NOW ↓ NOW") == (tick >= 20)
  }

  screen.tick()
  expect not screen.shows("NOW")

  obedient.throw([(22, right + down)])
  expect obedient.land() is some((0, _))
}

test "a hasty forecast may be worse, and gets better 11 ticks after the last tap" {
  (seed, keys, hasty, settled) =
    each((4, right.repeat(5) + down.repeat(3) + left + right, 17, 15), (7, right.repeat(6), 9, 8))

  var screen = Screen(seed: seed)
  screen.press(keys)
  for _ in 0..=10 {
    expect screen.bottom_line().starts_with(" Costs up to {hasty}.")
    screen.tick()
  }

  expect screen.bottom_line().starts_with(" Costs up to {settled}.")
}

// These aims have windows that open before tick 15, unless that key would be a leftover.
test "after a hasty throw too, each key at NOW catches the egg for no more than the forecast" {
  aim = each(
    Aim { forward: 14, upward: 14 },
    Aim { forward: 22, upward: -4 },
    Aim { forward: 24, upward: 8 },
    Aim { forward: 26, upward: 4 },
  )

  var screen = Screen((40, 12), seed: 7)
  set_aim(edit screen.app.relay, aim)
  screen.press(each(left + right, up + down))
  forecast = price_in(screen.bottom_line())

  // Only an early dip gets under the lowest throw.
  expect (forecast is none) == (aim.upward == -4 and screen.app.relay.works_from(:down) == 15)
  price = forecast else return
  delay: Delay = each(0, 4)
  expect screen.obey_cues([delay, delay]) is some(cost) and cost <= price
}

fn price_of(relay: Relay, hasty_arrow: Arrow?) -> Size? {
  var coach = Coach.new(), thrower = copy relay
  set_hasty_arrow(edit thrower, hasty_arrow)
  :forecast(price) = coach.advice(thrower) else panic("the egg is held")
  price
}

fn expect_no_lure(relay: Relay) {
  settled = price_of(relay, none)
  for arrow in Arrow.all {
    hasty = price_of(relay, arrow) else continue
    expect settled is some(price) and price <= hasty
  }
}

test "in any game, a hasty forecast is never better than if the throw weren't hasty" (game: Game) {
  expect_no_lure(game.screen().app.relay)
}

type Fast = Int where 20 <= it <= 28

// Leftovers matter most to fast, flat throws, which are caught soon after tick 15.
test "no fast, flat throw has a better forecast for being hasty" (seed: Int, forward: Fast) {
  var relay = Relay.new(seed)
  for upward in -4..=12 {
    set_aim(edit relay, Aim { forward, upward })
    expect_no_lure(relay)
  }
}

test "in the real game, keys up to five ticks outside their windows still catch the egg" (
  game: Game,
) {
  set_time_limit(120s)
  relay = game.screen().app.relay
  way = best_way(Rehearsal.of(relay) else panic("the egg is held")) else return
  var dearest = 0
  for run_offset in -5..10 {
    for dip_offset in -5..10 {
      run = way.run.map(window => window.opens + run_offset)
      dip = way.dip.map(window => window.opens + dip_offset)
      caught = play_for_real(relay, Presses { run, dip }) else panic("the egg was lost")
      if 0 <= run_offset < 5 and 0 <= dip_offset < 5 { dearest = max(dearest, caught.damage) }
    }
  }

  expect dearest == way.price
}

test "a key that arrives just as its window closes is called late, and still catches the egg" {
  var screen = seed_7()
  screen.throw([(57, down)])
  expect screen.cues_at(40).starts_with("→ NOW")
  screen.press_with_tick(right)
  expect screen.cues_at(41).starts_with("→ late")
  expect screen.land() is not none
}

type Ticks = Int where 1 <= it <= 40
type Move = arrow(Arrow) | throw | wait(Ticks) | toggle
type Moves = List<Move> where it.size <= 40

test "the same keys give the same run, with the coach on, off or not there at all" (
  game: Game,
  moves: Moves,
) {
  var screen = game.screen((40, 12))
  var bare = copy screen.app.relay
  for move in moves {
    match move {
      :arrow(arrow) => {
        screen.press(key_for(arrow))
        bare.steer(arrow)
      }
      :throw => {
        screen.press(" ")
        bare.throw()
      }
      :wait(ticks) => for _ in 0..ticks {
        screen.tick()
        bare.tick()
      }
      :toggle => screen.press("c")
    }

    relay = screen.app.relay
    expect (relay.egg, relay.player, relay.aim) == (bare.egg, bare.player, bare.aim)
    expect relay.troop == bare.troop and relay.bird == bare.bird
    expect relay.shell == bare.shell and relay.distance == bare.distance
  }
}

import ./flight { Aim }
import ./players { set_aim }
import ./rehearsal { Game }
import ./relay { send_fast_bird }
import ./screen { Screen, down, left, right, up }

// Seed 7, at 80 by 24 in color and at 40 by 12 without.
type Player { screen: Screen, has_color: Bool, tick: Int = 0 }

fn Player.new(has_color: Bool) -> Player {
  Player { screen: Screen(if has_color { (80, 24) } else { (40, 12) }, seed: 7), has_color }
}

fn Player.line(edit self) -> Text { @screen.bottom_line(@has_color) }

fn Player.press(edit self, keys: Str) { @screen.press(keys) }

// Lets time pass until this tick, and returns the words after the speed gap.
fn Player.cues_at(edit self, tick: Int) -> Text {
  for _ in @tick..tick { @screen.app.tick() }
  @tick = tick
  @line().words().list()[4..].join(" ")
}

fn Player.press_at(edit self, tick: Int, keys: Str) {
  _ = @cues_at(tick)
  @press(keys)
}

// Lets the flight end, and returns the damage and the meters scored, or none for a drop.
fn Player.finish(edit self) -> (Int, Int)? {
  while @screen.app.relay.egg is :flying(_) { @screen.app.tick() }
  @tick = 0
  relay = @screen.app.relay
  if relay.egg is :lost(:dropped, _) { none } else { (relay.shell.damage, relay.distance / 1000) }
}

test "the first screen has a forecast, and says how to get help" {
  var player = Player(each(true, false))
  expect player.line()
    == if player.has_color {
      " Costs up to 2.  Arrows aim, Space throws.  P is for help."
    } else {
      " Costs up to 2.  P is for help."
    }
}

test "the forecast follows my aim, whether or not the receiver is in view" {
  (keys, words) = each(
    (right.repeat(2) + down.repeat(5), "Costs up to 6."),
    (down.repeat(6), "Costs up to 18."),
    (up.repeat(4), "Costs up to 6."),
    (up.repeat(5), "No safe catch."),
    (up.repeat(14), "Costs up to 14."),
  )

  var player = Player(each(true, false))
  player.press(keys)
  expect player.line().starts_with(" {words} ") and player.line().contains("P is for help")
}

test "the forecast follows the bird, though nothing else has moved" {
  var player = Player(true)
  send_fast_bird(edit player.screen.app.relay, gap: 1000)
  expect player.line().starts_with(" No safe catch. ")
}

type Nudges = List<Direction?> where it.size <= 12

test "the forecast is never out of date, as boughs bounce and I aim" (game: Game, nudges: Nudges) {
  var screen = game.screen()
  for nudge in nudges {
    match nudge {
      some(direction) => screen.press([left, right, up, down][Int(direction)])
      none => screen.app.tick()
    }

    rehearsal = Rehearsal.of(screen.app.relay) else return
    expect screen.bottom_line().contains(match best_way(rehearsal)?.price {
      none => " No safe catch. "
      some(0) => " Free catch. "
      some(price) => " up to {price}. "
    })
  }
}

test "C hides and shows the coach, even in a pause, and R keeps my choice" {
  var player = Player(each(true, false))
  coached = player.line()
  uncoached = if player.has_color {
    " Aim just over the gold monkey.  Arrows aim, Space throws.  P is for help."
  } else {
    " Arrows aim, Space throws, P is for help"
  }

  player.press("c")
  expect player.line() == uncoached
  player.press("pCp")
  expect player.line() == coached
  player.press("cr")
  expect player.line() == uncoached
  player.press("cr")
  expect player.line() != uncoached and player.screen.app.coach.is_on
}

test "the cues count down to NOW, and a key that's in time is good" {
  var player = Player(each(true, false))
  player.press(" ")
  expect player.line() == " Speed gap 5.3 m/s   → ••••••  ↓ ••••••"
  expect player.cues_at(30) == "→ •• ↓ ••••••"
  expect player.cues_at(31) == "→ •• ↓ ••••••" and player.cues_at(32) == "→ • ↓ ••••••"
  expect player.cues_at(35) == "→ • ↓ •••••" and player.cues_at(36) == "→ NOW ↓ •••••"
  player.press_at(38, right)
  expect player.cues_at(38) == "→ good ↓ •••••"
  player.press_at(57, down)
  expect player.cues_at(60) == "→ good ↓ good" and player.finish() == (0, 9)
}

test "keys at the start of their windows cost the whole price" {
  var player = Player(each(true, false))
  player.press(" ")
  player.press_at(36, right)
  player.press_at(55, down)
  expect player.finish() == (2, 10)
}

test "a window that passes with no press is late" {
  var player = Player(each(true, false))
  player.press(" ")
  expect player.cues_at(40) == "→ NOW ↓ ••••" and player.cues_at(41) == "→ late ↓ ••••"
  expect player.cues_at(54) == "→ late ↓ •"
  for tick in 55..=59 { expect player.cues_at(tick) == "→ late ↓ NOW" }
  expect player.cues_at(60) == "→ late ↓ late" and player.finish() is none
}

test "a key that's a tick early is called early, and the egg is still caught" {
  var player = Player(each(true, false))
  player.press(" ")
  player.press_at(35, right)
  player.press_at(57, down)
  expect player.cues_at(58) == "→ early ↓ good" and player.finish() is not none
}

test "only a key's first press counts" {
  (first, second, word) = each((35, 38, "early"), (40, 41, "good"), (41, 42, "late"))
  var player = Player(true)
  player.press(" ")
  player.press_at(first, right)
  player.press_at(second, right)
  expect player.cues_at(43) == "→ {word} ↓ •••"
}

test "no other key changes a cue, and nor does an arrow in a pause" {
  var player = Player(true)
  player.press(" ")
  player.press_at(36, each(left, up, " ", "cc", "p{right}{down}p"))
  expect player.cues_at(36) == "→ NOW ↓ •••••"
}

test "a way with one key has one cue, which the arrows that aimed don't touch" {
  var player = Player(each(true, false))
  player.press("{right.repeat(2)}{down.repeat(5)} ")
  expect player.cues_at(31) == "→ •" and player.cues_at(32) == "→ NOW"
  player.press_at(34, right)
  expect player.finish() is some((3, _))
}

test "a way with no keys says to stand still, and the next forecast comes before the crack" {
  var player = Player(each(true, false))
  player.press("{down.repeat(6)} ")
  expect player.line() == " Speed gap 4.5 m/s   Stand still"
  expect player.finish() == (18, 6)
  expect player.line().starts_with(" No safe catch.  Crack! +18.")
}

test "with no safe way I can still throw, and the line lists the keys" {
  var player = Player(each(true, false))
  player.press("{up.repeat(5)} ")
  expect player.screen.app.relay.player == 2
  line = player.line()
  player.press("c")
  expect line.contains("→ run") and line == player.line() and player.finish() is none
}

test "both keys may have the same window" {
  (tick, ending) = each((105, (14, 16)), (107, (10, 15)))
  var player = Player(each(true, false))
  player.press("{up.repeat(14)} ")
  expect player.cues_at(104) == "→ • ↓ •" and player.cues_at(105) == "→ NOW ↓ NOW"
  player.press_at(tick, right + down)
  expect player.finish() == ending
}

test "a hidden coach follows the flight, and can be shown partway through" {
  var player = Player(each(true, false))
  player.press("c ")
  player.press_at(38, right)
  expect player.cues_at(50).starts_with("→ run")
  player.press("c")
  expect player.cues_at(50) == "→ good ↓ ••"
  player.press_at(57, down)
  expect player.finish() == (0, 9)
  player.press("cr")
  expect player.line().starts_with(if player.has_color { " Aim just over" } else { " Arrows aim" })
}

test "the cues keep their columns, even as the speed gap passes 10 m/s" {
  (forward, has_run) = each((24, true), (28, false))
  var player = Player(each(true, false)), gauge_widths = Set<Int>()
  set_aim(edit player.screen.app.relay, Aim { forward, upward: 28 })
  player.press(" ")
  while player.screen.app.relay.egg is :flying(_) {
    line = player.line()
    expect line.char_list().find('→') == if has_run { some(21) } else { none }
    expect line.char_list().find('↓') == 31
    gauge_widths.add(line.cut_text("m/s").0.size)
    player.screen.app.tick()
  }

  // The harder throw is caught before it's that fast.
  expect gauge_widths.size == if forward == 24 { 2 } else { 1 }
}

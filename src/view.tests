import ./facts { is_true_of }
import ./flight { Aim }
import ./players { aim_at, set_aim }
import ./screen { Columns, Passes, Rows, Screen, down, left, right, up }
import ./screenshot { Screenshot, cap, fur, gold }

test "arrows aim before a throw, and move the catcher after it" {
  var screen = Screen()
  screen.press(up)
  expect screen.app.relay.aim == Aim { forward: 16, upward: 15 }
  screen.press(" {right}")
  screen.wait(300ms)
  expect screen.app.relay.player == 1 and screen.app.relay.troop[1].speed == 4000
}

test "the highlight is on whoever a throw would make the player" {
  var screen = Screen()
  screen.press(right.repeat(each(0, 8)))
  highlight = Screenshot(screen.render()).pixels_of(gold)
  screen.press(" ")
  relay = screen.app.relay
  hands = 80 / 3 + relay.troop[relay.player].x / 250
  expect relay.player == if relay.aim.forward == 16 { 1 } else { 2 }
  expect highlight.size > 0 and highlight.all(((x, _)) => hands - 7 <= x <= hands + 2)
}

test "r starts again in a new forest" {
  var screen = Screen()
  screen.press(" r")
  expect screen.app.relay.is_holding(0) and screen.app.relay.troop != App.new(1).relay.troop
}

test "a capital R closes the help, and starts on the next seed" {
  var screen = Screen(seed: 7), next = Screen(seed: 8)
  screen.press("P")
  expect screen.shows("Paused")
  screen.press("R")
  expect screen.render().runs() == next.render().runs()
}

test "it draws on a terminal of any size" {
  var screen = Screen(each((1, 1), (3, 2), (20, 6), (81, 25), (161, 47), (500, 20), (30, 200)))
  screen.press(" ")
  screen.wait(100ms)
  expect screen.app.relay.egg is :flying(_)
}

test "a clumsy catch is reported, and the best score outlasts the run" {
  var screen = Screen()
  aim_at(edit screen.app.relay, places: 1, lead: 0, forward: 16)
  screen.press(" ")
  expect screen.shows("Speed gap")
  screen.wait(3s)
  damage = screen.app.relay.shell.damage
  expect screen.shows("Carried 6 m   Damage {damage}/100") and screen.shows("Crack! +{damage}.")

  screen.press("{left.repeat(12)} ")
  screen.wait(6s)
  expect screen.shows("Splat") and screen.shows("1 crack: +{damage} at 6m")

  screen.press("r")
  expect screen.shows("Carried 0 m   Damage 0/100") and screen.shows("Best 6 m")
}

test "a pause stops time and the controls, until it's ended" {
  var screen = Screen()
  screen.press(" p")
  before = screen.app.relay
  screen.press("{right}{up} ")
  screen.wait(2s)
  expect screen.shows("Paused")
  expect screen.app.relay.egg == before.egg and screen.app.relay.troop == before.troop
  expect screen.app.relay.bird == before.bird

  screen.press("P")
  screen.wait(100ms)
  expect not screen.shows("Paused") and screen.app.relay.egg != before.egg
}

test "nothing can be aimed or thrown while the help is open" {
  var screen = Screen()
  screen.press("p{up} ")
  expect screen.app.relay.is_holding(0) and screen.app.relay.aim == Aim {}

  // The keys aren't saved up for later, either.
  screen.press("p")
  screen.wait(100ms)
  expect screen.app.relay.is_holding(0) and screen.app.relay.aim == Aim {}
}

test "each arrow reaches the game as itself, and moves no holder" {
  (key, aim) = each(
    (left, Aim { forward: 15, upward: 11 }),
    (right, Aim { forward: 17, upward: 11 }),
    (up, Aim { forward: 16, upward: 12 }),
    (down, Aim { forward: 16, upward: 10 }),
  )

  var screen = Screen()
  screen.press("{down.repeat(3)} ")
  screen.wait(3s)
  holder = screen.app.relay.troop[1]
  screen.press(key)
  screen.wait(300ms)
  expect screen.app.relay.is_holding(1) and screen.app.relay.aim == aim
  expect screen.app.relay.troop[1] == holder
}

test "time runs at half speed as the egg nears the catcher" {
  var screen = Screen()
  screen.press(" ")
  screen.wait(510ms)
  expect screen.app.relay.egg_position().x / 133 == 15  // It moves 133 mm in a tick.

  screen.wait(700ms)
  near = screen.app.relay.egg_position().x
  screen.wait(400ms)
  expect (screen.app.relay.egg_position().x - near) / 133 == 6
}

// Returns the pixel, from the left of the picture, that's under the middle of a monkey's head.
fn Screen.head_x(self, shot: Screenshot, monkey: Size) -> Int {
  @pixel_x(shot, @app.relay.troop[monkey].x) - 2
}

// Expects that the monkey is gold with the pointer just above it, in color or without, and that
// nothing else is marked.
fn Screen.expect_pointer(edit self, monkey: Size) {
  shot = Screenshot(@render())
  head = @head_x(shot, monkey)
  expect shot.pointers().map(((x, _)) => x) == [head] and shot.edge_marks().is_empty()
  tip = shot.pointers()[0].1
  expect shot.is_plain_pointer((head, tip))
  expect Screenshot(@render_without_color()).is_plain_pointer((head, tip))
  expect shot.color_at(head, tip - 2) == cap or shot.color_at(head, tip - 3) == cap
  highlight = shot.pixels_of(gold)
  expect highlight.all(((x, y)) => head - 5 <= x <= head + 4 and y < tip)
  expect highlight.any(((_, y)) => y == tip - 9)  // Its feet show too.
}

// Expects a mark with these words at the edge, and that nothing points downward.
fn Screen.expect_edge_mark(edit self, words: Str) {
  shot = Screenshot(@render())
  expect shot.pointers() == []
  expect shot.edge_marks().map(((text, _)) => text) == [words]
  expect Screenshot(@render_without_color()).edge_marks() == shot.edge_marks()
}

const hard_throw = right.repeat(4) + up.repeat(10)

test "at the start, the second monkey has the pointer, and the path keeps off it" {
  var screen = Screen()
  screen.expect_pointer(1)
}

test "a receiver who's out of view gets a mark at the edge, and nobody has the pointer" {
  (more_keys, words, receiver) =
    each(("", "20 m ▶", 3), ("{right.repeat(8)}{up.repeat(4)}", "28 m ▶", 4))
  var screen = Screen()
  screen.press("{hard_throw}{more_keys}")
  screen.expect_edge_mark(words)
  expect Screenshot(screen.render()).pixels_of(gold) == []
  screen.throw()
  expect screen.app.relay.player == receiver
}

test "the pointer comes back when the aim does" {
  var screen = Screen()
  screen.press(hard_throw)
  screen.press("{left.repeat(4)}{down.repeat(10)}")
  screen.expect_pointer(1)
}

test "a wide terminal has the pointer on a far receiver" {
  var screen = Screen((140, 24))
  screen.press(hard_throw)
  screen.expect_pointer(3)
}

test "the smallest terminal has the mark at its edge" {
  var screen = Screen((40, 12))
  screen.press(up.repeat(8))
  screen.expect_edge_mark("13 m ▶")

  // The second monkey's bough is down by the bottom corner, so the mark takes the top one.
  expect screen.render().text().lines()[1].ends_with(" 13 m ▶")
  screen.throw()
  expect screen.app.relay.player == 2
}

// Passes to the second monkey, and aims so feebly that the first is nearest the path.
fn Screen.aim_back(edit self) {
  aim_at(edit @app.relay, places: 1, lead: 0, forward: 16)
  @press(" ")
  @wait(3s)
  @press("{left.repeat(12)}{down.repeat(32)}")
}

test "a receiver who's been left behind gets a mark at the left edge" {
  var screen = Screen((40, 12))
  screen.aim_back()
  screen.expect_edge_mark("◀ 6 m")
  screen.throw()
  expect screen.app.relay.player == 0
}

test "the close-up makes way for the pointer" {
  var screen = Screen(seed: 5)
  screen.press(up.repeat(5))
  screen.expect_pointer(2)
  expect Screenshot(screen.render()).has_close_up([])
  screen.throw()
  expect screen.app.relay.player == 2
}

test "with no color, the pointer's shape shows beside the close-up" {
  var screen = Screen(seed: 5)
  screen.press(up.repeat(5))

  // A frame's text is all that a terminal with no color shows.
  lines = screen.render_without_color().text().lines()
  expect lines[7].ends_with(" ▀███▀") and lines[8].ends_with("   ▀")
}

test "the bird hides neither the pointer nor the receiver" {
  var screen = Screen((120, 24))
  screen.aim_back()
  screen.expect_pointer(0)
}

test "a short terminal has room for the pointer above a high receiver" {
  var screen = Screen((40, 12), seed: 4)
  screen.expect_pointer(1)
}

// Expects that the screen marks just the monkey that a throw then makes the player, and that it
// still has its close-up.
fn Screen.expect_true_mark(edit self) {
  shot = Screenshot(@render())
  var thrown = copy @app.relay
  thrown.throw()
  head = @head_x(shot, thrown.player)
  expect shot.pixels_of(gold).all(((x, _)) => head - 5 <= x <= head + 4)
  expect shot.has_close_up(@app.relay.shell.cracks) == (shot.width >= 60 and shot.height >= 36)
  if 2 <= head < shot.width - 2 { return @expect_pointer(thrown.player) }

  meters = (thrown.troop[thrown.player].x - thrown.troop[@app.relay.player].x).abs() / 1000
  words = if head < 2 { "◀ {meters} m" } else { "{meters} m ▶" }
  @expect_edge_mark(words)

  // No other monkey is just below the mark, or on a bough just above it.
  (_, height) = shot.edge_marks()[0]
  reach = words.char_count() / shot.zoom + 1
  for (x, y) in shot.pixels_of(fur) + shot.pixels_of(cap) {
    is_at_edge = if head < 2 { x <= reach } else { x >= shot.width - 1 - reach }
    is_receiver = head - 5 <= x <= head + 4
    expect is_receiver or not (is_at_edge and height - 4 <= y <= height + 6)
  }
}

test "the screen marks the monkey that I'll become, and no other" (
  seed: Int,
  columns: Columns,
  rows: Rows,
  passes: Passes,
  aim: Aim,
) {
  var screen = Screen((columns, rows), seed)
  for pass in passes { screen.play(pass) }
  set_aim(edit screen.app.relay, aim)
  screen.expect_true_mark()
}

// Generated inputs seldom put the receiver just at the edge.
test "the mark is true at every width, as the edge crosses the receiver" {
  var screen = Screen((each(40..=84), each(12, 20)), seed: 5)
  screen.press(up.repeat(5))
  screen.expect_true_mark()
}

// No terminal that's larger than these has different words.
type FewColumns = Int where 40 <= it <= 100
type FewRows = Int where 12 <= it <= 24
type Stage = holding | flying | over | paused

test "in any game and on any terminal, no words are cut off, and those that I need are there" (
  seed: Int,
  columns: FewColumns,
  rows: FewRows,
  passes: Passes,
  stage: Stage,
  has_coach: Bool,
) {
  var screen = Screen((columns, rows), seed)
  if not has_coach { screen.press("c") }
  for pass in passes { screen.play(pass) }
  if stage is :flying | :over { screen.press(" ") }
  while stage is :over and screen.app.relay.egg is not :lost(_, _) { screen.tick() }
  if stage is :paused { screen.press("p") }

  relay = screen.app.relay
  has_cues = has_coach and screen.app.coach.advice(relay) is :cues(_, _)
  is_crowded = has_coach and columns < 66
  needed: List<Text> = match stage {
    :holding => match relay.last_catch {
      some(last) => [if last.damage == 0 { "A gentle catch!" } else { "Crack! +{last.damage}." }]
      none if is_crowded => ["P is for help"]
      none => ["Arrows aim", "Space throws", "P is for help"]
    }
    :flying if has_cues => ["Speed gap"]
    :flying => ["Speed gap", "→ run", "↓ dip"]
    :over => [
      "You carried the egg {relay.distance / 1000} m.",
      "Best {screen.app.best / 1000} m",
      "R starts again, Q quits.",
    ]
    :paused => [
      "← →", "↑ ↓", "Space", "run with it", "stop", "dip", "leap", "P carries on", "Q quits",
    ]
  }

  text = screen.render().text()
  expect not text.contains("…")
  for words in needed { expect text.contains(words) }
  if stage is :holding and relay.last_catch is some(last) and last.damage > 0 and not is_crowded {
    holder = relay.troop[relay.player]
    if text.contains("You ran out of branch.") {
      expect holder.x == holder.bough.tip_x() and last.catcher.x == 0
    } else {
      expect is_true_of(text, last.egg, last.catcher)
    }
  }
}

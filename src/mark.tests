// Reads the marks back from the screen: first the receiver's, and then the high egg's.
import ./arrow { Arrow }
import ./flight { Aim }
import ./players { aim_at, set_aim, taunt_the_bird }
import ./screen { Columns, Passes, Rows, Screen, down, left, right, up }
import ./screenshot { Screenshot, cap, fur, gold, shell_shadow }

// Returns the pixel, from the left of the picture, that's under the middle of a monkey's head.
fn Screen.head_x(self, shot: Screenshot, monkey: Size) -> Int {
  @pixel_x(shot, @app.relay.troop[monkey].x) - 2
}

// Expects that the monkey is gold with the pointer just above it, in color or without, and that
// nothing else is marked.
fn Screen.expect_pointer(edit self, monkey: Size) {
  shot = Screenshot(@render())
  head = @head_x(shot, monkey)
  expect shot.pointers().map(((x, _)) => x) == [head] and shot.edge_marks().is_empty()
  tip = shot.pointers()[0].1
  expect shot.is_plain_pointer((head, tip))
  expect Screenshot(@render_without_color()).is_plain_pointer((head, tip))
  expect shot.color_at(head, tip - 2) == cap or shot.color_at(head, tip - 3) == cap
  highlight = shot.pixels_of(gold)
  expect highlight.all(((x, y)) => head - 5 <= x <= head + 4 and y < tip)
  expect highlight.any(((_, y)) => y == tip - 9)  // Its feet show too.
}

// Expects a mark with these words at the edge, and that nothing points downward.
fn Screen.expect_edge_mark(edit self, words: Str) {
  shot = Screenshot(@render())
  expect shot.pointers() == []
  expect shot.edge_marks().map(((text, _)) => text) == [words]
  expect Screenshot(@render_without_color()).edge_marks() == shot.edge_marks()
}

const hard_throw = right.repeat(4) + up.repeat(10)

test "at the start, the second monkey has the pointer, and the path keeps off it" {
  var screen = Screen()
  screen.expect_pointer(1)
}

test "a receiver who's out of view gets a mark at the edge, and nobody has the pointer" {
  (more_keys, words, receiver) =
    each(("", "20 m ▶", 3), ("{right.repeat(8)}{up.repeat(4)}", "28 m ▶", 4))
  var screen = Screen()
  screen.press("{hard_throw}{more_keys}")
  screen.expect_edge_mark(words)
  expect Screenshot(screen.render()).pixels_of(gold) == []
  screen.throw()
  expect screen.app.relay.player == receiver
}

test "the pointer comes back when the aim does" {
  var screen = Screen()
  screen.press(hard_throw)
  screen.press("{left.repeat(4)}{down.repeat(10)}")
  screen.expect_pointer(1)
}

test "a wide terminal has the pointer on a far receiver" {
  var screen = Screen((140, 24))
  screen.press(hard_throw)
  screen.expect_pointer(3)
}

test "the smallest terminal has the mark at its edge" {
  var screen = Screen((40, 12))
  screen.press(up.repeat(8))
  screen.expect_edge_mark("13 m ▶")

  // The second monkey's bough is down by the bottom corner, so the mark takes the top one.
  expect screen.render().text().lines()[1].ends_with(" 13 m ▶")
  screen.throw()
  expect screen.app.relay.player == 2
}

// Passes to the second monkey, and aims so feebly that the first is nearest the path.
fn Screen.aim_back(edit self) {
  aim_at(edit @app.relay, places: 1, lead: 0, forward: 16)
  @press(" ")
  @wait(3s)
  @press("{left.repeat(12)}{down.repeat(32)}")
}

test "a receiver who's been left behind gets a mark at the left edge" {
  var screen = Screen((40, 12))
  screen.aim_back()
  screen.expect_edge_mark("◀ 6 m")
  screen.throw()
  expect screen.app.relay.player == 0
}

test "the close-up makes way for the pointer" {
  var screen = Screen(seed: 5)
  screen.press(up.repeat(5))
  screen.expect_pointer(2)
  expect Screenshot(screen.render()).has_close_up([])
  screen.throw()
  expect screen.app.relay.player == 2
}

test "with no color, the pointer's shape shows beside the close-up" {
  var screen = Screen(seed: 5)
  screen.press(up.repeat(5))

  // A frame's text is all that a terminal with no color shows.
  lines = screen.render_without_color().text().lines()
  expect lines[7].ends_with(" ▀███▀") and lines[8].ends_with("   ▀")
}

test "the bird hides neither the pointer nor the receiver" {
  var screen = Screen((120, 24))
  screen.aim_back()
  screen.expect_pointer(0)
}

test "a short terminal has room for the pointer above a high receiver" {
  var screen = Screen((40, 12), seed: 4)
  screen.expect_pointer(1)
}

// Expects that the screen marks just the monkey that a throw then makes the player, and that it
// still has its close-up.
fn Screen.expect_true_mark(edit self) {
  shot = Screenshot(@render())
  var thrown = copy @app.relay
  thrown.throw()
  head = @head_x(shot, thrown.player)
  expect shot.pixels_of(gold).all(((x, _)) => head - 5 <= x <= head + 4)
  expect shot.has_close_up(@app.relay.shell.cracks) == (shot.width >= 60 and shot.height >= 36)
  if 2 <= head < shot.width - 2 { return @expect_pointer(thrown.player) }

  meters = (thrown.troop[thrown.player].x - thrown.troop[@app.relay.player].x).abs() / 1000
  words = if head < 2 { "◀ {meters} m" } else { "{meters} m ▶" }
  @expect_edge_mark(words)

  // No other monkey is just below the mark, or on a bough just above it.
  (_, height) = shot.edge_marks()[0]
  reach = words.char_count() / shot.zoom + 1
  for (x, y) in shot.pixels_of(fur) + shot.pixels_of(cap) {
    is_at_edge = if head < 2 { x <= reach } else { x >= shot.width - 1 - reach }
    is_receiver = head - 5 <= x <= head + 4
    expect is_receiver or not (is_at_edge and height - 4 <= y <= height + 6)
  }
}

test "the screen marks the monkey that I'll become, and no other" (
  seed: Int,
  columns: Columns,
  rows: Rows,
  passes: Passes,
  aim: Aim,
) {
  var screen = Screen((columns, rows), seed)
  for pass in passes { screen.play(pass) }
  set_aim(edit screen.app.relay, aim)
  screen.expect_true_mark()
}

// Generated inputs seldom put the receiver just at the edge.
test "the mark is true at every width, as the edge crosses the receiver" {
  var screen = Screen((each(40..=84), each(12, 20)), seed: 5)
  screen.press(up.repeat(5))
  screen.expect_true_mark()
}

const high_lob = up.repeat(14)

fn Screen.fly_to_the_top(edit self) {
  while @app.relay.egg is :flying(flight) and flight.next().position.y > flight.position.y {
    @tick()
  }
}

test "at the top of a high lob, the picture's top row says how high the egg is" {
  var screen = Screen(each((80, 24), (40, 12)), seed: 7)
  screen.press(high_lob)
  expect not screen.shows("▲")
  screen.press(" ")
  screen.fly_to_the_top()
  relay = screen.app.relay
  expect relay.egg_position().y == 12_259 and relay.troop[relay.player].hands().y == 5869
  expect screen.render().text().lines()[1].contains("▲ 6 m")
}

// Expects the egg's mark, whole and true, just if a flying egg is above the picture. Returns
// whether it is.
fn Screen.expect_true_egg_mark(edit self) -> Bool {
  shot = Screenshot(@render())
  expect Screenshot(@render_without_color()).egg_marks() == shot.egg_marks()
  relay = @app.relay
  egg = relay.egg_position()
  x = @pixel_x(shot, egg.x)

  // The egg's shadowed underside is the last of it to go, and the camera's spot is always in sight.
  is_above = egg.y > @app.camera.y and not shot.has_in_column(x, shell_shadow)
  if not (is_above and relay.egg is :flying(_)) {
    expect not @shows("▲")
    return false
  }

  expect shot.egg_marks().size == 1
  mark = shot.egg_marks()[0]
  meters = max((egg.y - relay.troop[relay.player].hands().y).floor_div(1000), 0)
  expect mark.words == "▲ {meters} m" and mark.row == 0
  expect x - 1 <= mark.column / shot.zoom <= x + 2
  expect shot.has_in_column(x, screenshot.egg_mark)
  true
}

// Throws, and checks the egg's mark in every picture until the flight is over. Returns how many had
// it.
fn Screen.count_egg_marks(edit self) -> Size {
  expect not @expect_true_egg_mark()
  @press(" ")
  var count = 0
  while @app.relay.egg is :flying(_) {
    if @expect_true_egg_mark() { count += 1 }
    @tick()
  }

  expect not @expect_true_egg_mark()
  count
}

test "every picture of a high lob has some of the egg or its whole mark, and never both" {
  var screen = Screen(each((80, 24), (40, 12)), seed: 7)
  screen.press(high_lob)
  expect screen.count_egg_marks() > 0
  expect screen.app.relay.shell.damage == 38 and screen.shows("Carried 14 m")
}

test "a zoomed picture has the mark too, but not while a sliver of the egg shows" {
  // The last two have a top row of pixels that's cut short.
  var screen = Screen(each((161, 47), (241, 69), (241, 70)), seed: 7)
  screen.press(high_lob)
  screen.throw()
  _ = screen.fly_to(40)
  marks = List.filled_by(20, _ => {
    screen.tick()
    screen.expect_true_egg_mark()
  })

  expect not marks[0] and marks.has(true)
}

test "an egg that stays in the picture is never marked" {
  (size, keys, is_dropped) = each(((80, 40), high_lob, false), ((80, 24), "", true))
  var screen = Screen(size, seed: 7)
  screen.press(keys)
  expect screen.count_egg_marks() == 0
  expect screen.shows("Splat") == is_dropped
}

test "the mark says 0 m to a catcher who has leapt higher than the egg" {
  var screen = Screen((40, 12), seed: 4)
  set_aim(edit screen.app.relay, Aim { forward: 8, upward: 22 })
  screen.throw([(0, down), (24, up)])
  _ = screen.fly_to(48)
  relay = screen.app.relay
  expect relay.egg_position().y < relay.troop[relay.player].hands().y
  expect screen.shows("▲ 0 m")
}

test "the mark goes when the bird takes the egg above the picture" {
  var screen = Screen((100, 12))
  taunt_the_bird(edit screen.app.relay)
  set_aim(edit screen.app.relay, Aim { forward: 4, upward: 28 })
  screen.throw()
  _ = screen.fly_to(200)
  expect screen.expect_true_egg_mark()
  screen.tick()
  expect screen.shows("Mother has her egg back") and not screen.shows("▲")
  expect Screenshot(screen.render()).pixels_of(shell_shadow) == []
}

type Ticks = Int where 0 <= it <= 90

test "in any game and on any terminal, the egg is marked just when it flies above the picture" (
  seed: Int,
  columns: Columns,
  rows: Rows,
  passes: Passes,
  aim: Aim,
  keys: [Arrow; 4],
  ticks: Ticks,
) {
  var screen = Screen((columns, rows), seed)
  for pass in passes { screen.play(pass) }

  // Few throws leave a tall picture, so each game also tries the highest lob on a short terminal.
  var short = Screen((columns, 12 + rows % 13), seed)
  short.app = screen.app
  short.sample_egg_marks(Aim { ..aim, upward: 28 }, keys, ticks)
  screen.sample_egg_marks(aim, keys, ticks)
}

// Checks the mark before a throw, and a while after each of the catcher's keys.
fn Screen.sample_egg_marks(edit self, aim: Aim, keys: [Arrow], ticks: Ticks) {
  set_aim(edit @app.relay, aim)
  _ = @expect_true_egg_mark()
  @press(" ")
  for key in keys {
    @app.relay.steer(key)
    @tick(10 + ticks / 3)
    _ = @expect_true_egg_mark()
  }
}

// Reads the picture back, and compares it with what happens in the game.
import ./arrow { Arrow }
import ./flight { Aim }
import ./players { pass_and_rest, set_aim }
import ./screen { Columns, Passes, Screen, right }
import ./screenshot { Screenshot, feather, path_dot, wood }

// A terminal this tall has the ground at the bottom of its picture.
type TallRows = Int where 24 <= it <= 72
type Ticks = Int where 0 <= it <= 90

// Returns the pixel that shows a place, on a tall terminal.
fn Screen.pixel_of(self, shot: Screenshot, place: Vector) -> (Int, Int) {
  (@pixel_x(shot, place.x), place.y.floor_div(250))
}

// Throws the egg in a copy of the run, and returns where it is at each tick if nobody catches it.
fn course_of_throw(take relay: Relay) -> List<Vector> {
  relay.throw()
  :flying(thrown) = relay.egg else panic("the egg was held")
  var flight = thrown, course: List<Vector> = [thrown.position]
  while flight.position.y > 0 {
    flight = flight.next()
    course.push(flight.position)
  }

  course
}

// Expects that every dot is on the course, and that no stretch of it that could be seen has none.
fn Screen.expect_path(edit self, course: [Vector]) {
  shot = Screenshot(@render())
  pixels = course.map(place => @pixel_of(shot, place))
  expect shot.pixels_of(path_dot).all(dot => pixels.has(dot))

  // The pointer's border is meant to be blank.
  tips = shot.pointers()
  is_missing = pixels.map(((x, y)) => {
    shot.is_blank(x, y) and not tips.any(tip => (x - tip.0).abs() <= 3 and -1 <= y - tip.1 <= 3)
  })

  for end in 5..=is_missing.size { expect is_missing[end - 5..end].has(false) }
}

// Expects that the whole egg is drawn around this place, unless that's at the top or the bottom.
fn Screen.expect_egg(edit self, place: Vector) {
  shot = Screenshot(@render())
  (x, y) = @pixel_of(shot, place)
  if 2 <= y < shot.height - 2 { expect shot.places_of(sprites.egg).has((x - 1, y - 2)) }
}

test "the first throw's path is dotted from the holder to the ground" {
  var screen = Screen()
  screen.expect_path(course_of_throw(screen.app.relay))

  // The holder's hands are at (26, 21), and the egg would land 11.5 m further on.
  dots = Screenshot(screen.render()).pixels_of(path_dot)
  expect dots.size >= 10
  expect dots.any(((x, y)) => x <= 33 and y >= 22) and dots.any(((x, y)) => x >= 68 and y <= 5)
}

test "the egg is drawn on the path that I was shown, at every tick of a flight" {
  var screen = Screen()
  course = course_of_throw(screen.app.relay)
  screen.press(" ")
  var tick = 0
  while screen.app.relay.egg is :flying(_) {
    screen.expect_path(course[tick..])
    screen.expect_egg(course[tick])
    screen.tick()
    tick += 1
  }

  expect tick > 45
}

test "the path's dots stay still as the egg flies along them" {
  var screen = Screen()
  first = Screenshot(screen.render())
  dots = first.pixels_of(path_dot)
  left_edge = screen.pixel_x(first, 0)
  screen.throw()
  _ = screen.fly_to(each(1..=5))

  // These are past the catcher and its pointer, where nothing covers them before or after.
  shot = Screenshot(screen.render())
  scroll = left_edge - screen.pixel_x(shot, 0)
  last_dots = dots.filter(((x, y)) => x >= 58 and y <= 12)
  expect last_dots.size >= 2
  expect last_dots.all(((x, y)) => shot.color_at(x - scroll, y) == path_dot)
}

test "in any game, the path is drawn where the egg will go, and the egg is drawn on it" (
  seed: Int,
  columns: Columns,
  rows: TallRows,
  passes: Passes,
  aim: Aim,
  key: Arrow,
  ticks: Ticks,
) {
  var screen = Screen((columns, rows), seed)
  for pass in passes { screen.play(pass) }
  set_aim(edit screen.app.relay, aim)
  course = course_of_throw(screen.app.relay)
  screen.expect_path(course)

  screen.throw()
  screen.app.relay.steer(key)
  flown = screen.fly_to(ticks)
  screen.expect_path(course[flown..])
  screen.expect_egg(course[flown])
}

test "a short terminal shows a band of what a tall one does" {
  // Neither is wide enough for the close-up.
  (rows, seed, is_thrown) = (each(12, 16, 23), each(1, 4), each(false, true))
  var short = Screen((59, rows), seed), tall = Screen((59, 24), seed)
  if is_thrown {
    short.throw()
    _ = short.fly_to(10)
  }

  tall.app = short.app
  (band, whole) = (Screenshot(short.render()), Screenshot(tall.render()))
  expect band.pixels_of(path_dot).size > 0
  scrolls = List.filled_by(whole.height - band.height + 1, scroll => scroll)
  expect scrolls.any(scroll => band.is_band_of(whole, scroll))
}

test "the highlight is on whoever a throw would make the player" {
  var screen = Screen()
  screen.press(right.repeat(each(0, 8)))
  highlight = Screenshot(screen.render()).pixels_of(screenshot.gold)
  screen.press(" ")
  relay = screen.app.relay
  hands = 80 / 3 + relay.troop[relay.player].x / 250
  expect relay.player == if relay.aim.forward == 16 { 1 } else { 2 }
  expect highlight.size > 0 and highlight.all(((x, _)) => hands - 7 <= x <= hands + 2)
}

test "the catcher is gold, and is drawn where it is, for as long as the egg flies" {
  var screen = Screen()
  screen.press(" ")
  screen.app.relay.steer(each(Arrow.all))
  while screen.app.relay.egg is :flying(_) {
    shot = Screenshot(screen.render())
    (x, y) = screen.pixel_of(shot, screen.app.relay.troop[1].feet())
    highlight = shot.pixels_of(screenshot.gold)
    expect highlight.all(dot => x - 7 <= dot.0 <= x + 2 and y <= dot.1 <= y + 6)
    expect highlight.any(dot => dot.1 == y) and shot.pointers() == []
    screen.tick()
  }
}

test "in any game, the gold stays on the monkey that I became" (
  seed: Int,
  passes: Passes,
  aim: Aim,
  ticks: Ticks,
) {
  var screen = Screen((160, 24), seed)
  for pass in passes { screen.play(pass) }
  set_aim(edit screen.app.relay, aim)
  screen.throw()
  _ = screen.fly_to(ticks)
  shot = Screenshot(screen.render())
  x = screen.pixel_x(shot, screen.app.relay.troop[screen.app.relay.player].x)
  highlight = shot.pixels_of(screenshot.gold)
  expect highlight.all(dot => x - 7 <= dot.0 <= x + 2)

  // The bird may hide a catcher who's behind the egg, and the close-up one who's at the right.
  if 40 <= x < 140 { expect highlight.size > 0 }
}

test "a bough dips and springs back under its monkey's feet" {
  var screen = Screen(), heights = Set<Int>()
  set_aim(edit screen.app.relay, Aim { forward: 8, upward: 28 })
  screen.press(" ")
  screen.app.relay.steer(:down)
  for _ in 0..45 {
    screen.tick()
    shot = Screenshot(screen.render())
    (x, y) = screen.pixel_of(shot, screen.app.relay.troop[screen.app.relay.player].feet())
    expect shot.color_at(x - 2, y - 1) == wood
    heights.add(y)
  }

  expect heights.size >= 5
}

test "a held egg is drawn at its holder's hands" {
  var screen = Screen()
  if each(false, true) { pass_and_rest(edit screen.app) }
  shot = Screenshot(screen.render())
  (x, y) = screen.pixel_of(shot, screen.app.relay.troop[screen.app.relay.player].hands())
  expect shot.places_of(sprites.egg).has((x + 1, y - 1))
}

test "an egg that's dropped or cracked is drawn broken, and then nobody is gold" {
  var screen = Screen()
  is_dropped = each(true, false)
  if is_dropped {
    set_aim(edit screen.app.relay, Aim { forward: 4, upward: 0 })
    screen.press(" ")
    screen.wait(3s)
  } else {
    while screen.app.relay.egg is :held { pass_and_rest(edit screen.app) }
  }

  shot = Screenshot(screen.render())
  (x, y) = screen.pixel_of(shot, screen.app.relay.egg_position())
  expect shot.places_of(sprites.broken_egg) == [if is_dropped { (x - 3, 0) } else { (x, y - 2) }]
  expect shot.pixels_of(screenshot.gold) == []
}

test "the bird is always in sight, and for the last two meters is drawn just where she is" {
  var screen = Screen(), has_come_near = false
  pass_and_rest(edit screen.app)
  while screen.app.relay.egg is :held {
    shot = Screenshot(screen.render())
    bird = screen.app.relay.bird
    (x, y) = screen.pixel_of(shot, bird.position)

    // Her brow is her foremost feather, just behind her beak and above it.
    brow = shot.pixels_of(feather).max_by(dot => dot) else panic("she's out of sight")
    expect brow.1 == y + 2 and x - 3 <= brow.0 < screen.pixel_x(shot, screen.app.relay.troop[1].x)
    if bird.gap_to(screen.app.relay.egg_position()) <= 2 * meter {
      expect brow.0 == x - 3
      has_come_near = true
    }

    screen.tick(10)
  }

  expect has_come_near
}

test "the bird is in sight from the start on the smallest terminal" {
  var screen = Screen((40, 12))
  expect Screenshot(screen.render()).pixels_of(feather).size > 0
}

test "in any game, the bird's face is in sight, and never further back than she is" (
  seed: Int,
  columns: Columns,
  rows: TallRows,
  passes: Passes,
  ticks: Ticks,
) {
  var screen = Screen((columns, rows), seed)
  for pass in passes { screen.play(pass) }

  // Once the egg is thrown, no receiver is drawn in front of her.
  set_aim(edit screen.app.relay, Aim {})
  screen.throw()
  _ = screen.fly_to(ticks)
  shot = Screenshot(screen.render())
  (x, y) = screen.pixel_of(shot, screen.app.relay.bird.position)
  if not (0 <= y + 2 < shot.height) { return }  // She has followed the egg out of the picture.

  brow = shot.pixels_of(feather).max_by(dot => dot) else panic("she's out of sight")
  expect brow.1 == y + 2
  expect x - 3 <= brow.0 < screen.pixel_x(shot, screen.app.relay.egg_position().x)
}

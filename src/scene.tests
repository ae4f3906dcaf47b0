// Reads the picture back, and compares it with what happens in the game.
import ./flight { Aim, Direction }
import ./players { set_aim }
import ./screen { Columns, Passes, Screen }
import ./screenshot { Screenshot, path_dot }

// A terminal this tall has the ground at the bottom of its picture.
type TallRows = Int where 24 <= it <= 72
type Ticks = Int where 0 <= it <= 90

// Returns the pixel that shows a place, on a tall terminal.
fn Screen.pixel_of(self, shot: Screenshot, place: Vector) -> (Int, Int) {
  (@pixel_x(shot, place.x), place.y.floor_div(250))
}

// Throws the egg in a copy of the run, and returns where it is at each tick if nobody catches it.
fn course_of_throw(take relay: Relay) -> List<Vector> {
  relay.throw()
  :flying(thrown) = relay.egg else panic("the egg was held")
  var flight = thrown, course: List<Vector> = [thrown.position]
  while flight.position.y > 0 {
    flight = flight.next()
    course.push(flight.position)
  }

  course
}

// Expects that every dot is on the course, and that no stretch of it that could be seen has none.
fn Screen.expect_path(edit self, course: [Vector]) {
  shot = Screenshot(@render())
  pixels = course.map(place => @pixel_of(shot, place))
  expect shot.pixels_of(path_dot).all(dot => pixels.has(dot))

  // The pointer's border is meant to be blank.
  tips = shot.pointers()
  is_missing = pixels.map(((x, y)) => {
    shot.is_blank(x, y) and not tips.any(tip => (x - tip.0).abs() <= 3 and -1 <= y - tip.1 <= 3)
  })

  for end in 5..=is_missing.size { expect is_missing[end - 5..end].has(false) }
}

// Expects that the whole egg is drawn around this place, unless that's at the top or the bottom.
fn Screen.expect_egg(edit self, place: Vector) {
  shot = Screenshot(@render())
  (x, y) = @pixel_of(shot, place)
  if 2 <= y < shot.height - 2 { expect shot.places_of(sprites.egg).has((x - 1, y - 2)) }
}

test "the first throw's path is dotted from the holder to the ground" {
  var screen = Screen()
  screen.expect_path(course_of_throw(screen.app.relay))

  // The holder's hands are at (26, 21), and the egg would land 11.5 m further on.
  dots = Screenshot(screen.render()).pixels_of(path_dot)
  expect dots.size >= 10
  expect dots.any(((x, y)) => x <= 33 and y >= 22) and dots.any(((x, y)) => x >= 68 and y <= 5)
}

test "the egg is drawn on the path that I was shown, at every tick of a flight" {
  var screen = Screen()
  course = course_of_throw(screen.app.relay)
  screen.press(" ")
  var tick = 0
  while screen.app.relay.egg is :flying(_) {
    screen.expect_path(course[tick..])
    screen.expect_egg(course[tick])
    screen.app.tick()
    tick += 1
  }

  expect tick > 45
}

test "in any game, the path is drawn where the egg will go, and the egg is drawn on it" (
  seed: Int,
  columns: Columns,
  rows: TallRows,
  passes: Passes,
  aim: Aim,
  key: Direction,
  ticks: Ticks,
) {
  var screen = Screen((columns, rows), seed)
  for pass in passes { screen.play(pass) }
  set_aim(edit screen.app.relay, aim)
  course = course_of_throw(screen.app.relay)
  screen.expect_path(course)

  screen.press(" ")
  screen.app.relay.steer(key)
  flown = screen.fly(ticks)
  screen.expect_path(course[flown..])
  screen.expect_egg(course[flown])
}

// Lets the egg fly for this many ticks, or until just before its flight ends. Returns how many.
fn Screen.fly(edit self, ticks: Size) -> Size {
  for tick in 0..ticks {
    var next = copy @app
    next.tick()
    if next.relay.egg is not :flying(_) { return tick }
    @app = next
  }

  ticks
}

test "a short terminal shows a band of what a tall one does" {
  // Neither is wide enough for the close-up.
  (rows, seed, is_thrown) = (each(12, 16, 23), each(1, 4), each(false, true))
  var short = Screen((59, rows), seed), tall = Screen((59, 24), seed)
  if is_thrown {
    short.press(" ")
    _ = short.fly(10)
  }

  tall.app = short.app
  (band, whole) = (Screenshot(short.render()), Screenshot(tall.render()))
  expect band.pixels_of(path_dot).size > 0
  scrolls = List.filled_by(whole.height - band.height + 1, scroll => scroll)
  expect scrolls.any(scroll => band.is_band_of(whole, scroll))
}

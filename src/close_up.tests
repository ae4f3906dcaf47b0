// Reads the close-up back from the screen, in color and without.
import ./facts { is_clear_crack }
import ./flight { Aim }
import ./players { pass_standing, set_aim }
import ./screen { Passes, Screen, down }
import ./screenshot { Screenshot, close_up_in, crack_black, shell_shadow, shell_white }
import ./shell { Shell }
import ./surface { is_on_shell }

// These are the sizes of terminal that show the close-up.
type Columns = Int where 60 <= it <= 250
type Rows = Int where 20 <= it <= 72

// Expects that the colored close-up has just these cracks, and that the plain one has gaps just
// there. Returns the gaps.
fn expect_cracks(colored: Screenshot, plain: Screenshot, cracks: [Crack]) -> List<(Int, Int)> {
  egg = sound_shell.keys()
  corners = colored.pixels_where((left, bottom) => {
    egg.all(
      ((x, y)) => [shell_white, shell_shadow, crack_black].has(
        colored.color_at(left + x, bottom + y)
      )
    )
  })

  expect corners.size == 1
  (left, bottom) = corners[0]
  dark = egg.filter(((x, y)) => colored.color_at(left + x, bottom + y) == crack_black)
  expect dark.sorted() == Surface.of(cracks).cracked.sorted()
  for (x, y) in egg {
    expect plain.is_wholly(left + x, bottom + y, is_filled: not dark.has((x, y)))

    // Whatever touched the shell would pass for more of it, and its gaps for cracks.
    for (next_x, next_y) in [(x - 1, y), (x + 1, y), (x, y - 1), (x, y + 1)] {
      if is_on_shell(next_x, next_y) { continue }
      expect plain.is_wholly(left + next_x, bottom + next_y, is_filled: false)
    }
  }

  dark
}

fn Screen.crack_dots(edit self) -> List<(Int, Int)> {
  (colored, plain) = (Screenshot(@render()), Screenshot(@render_without_color()))
  expect_cracks(colored, plain, @app.relay.shell.cracks)
}

fn Screen.expect_true_close_up(edit self) {
  length = @app.relay.shell.cracks.sum(crack => (crack.damage + 2) / 3)
  expect @crack_dots().size == min(length, 120)
}

test "a bad catch leaves a long crack, which is joined up and isn't just on the rim" {
  (seed, cost, length) = each((22, 21, 7), (37, 16, 6), (7, 18, 6))
  var screen = Screen(seed: seed)
  screen.press(down.repeat(6))
  screen.throw()
  expect screen.land() is some((damage, _)) and damage == cost
  dots = screen.crack_dots()
  expect dots.size == length and is_clear_crack(dots)
}

test "without color, seed 22's first crack is a line of gaps across the shell" {
  var screen = Screen(seed: 22, has_color: false)
  screen.press(down.repeat(6))
  screen.throw()
  _ = screen.land()
  cracked: List<Text> = [
    "   ▄███▄   ",
    " ▄███████▄ ",
    "▄███▀▀▄▄▀█▄",
    "████████▀▄█",
    "███████████",
    "▀█████████▀",
    "  ▀█████▀  ",
  ]

  expect close_up_in(screen.render()) == cracked
}

test "each catch adds its own dots, and leaves the earlier ones where they were" {
  var screen = Screen(seed: 22), earlier = List<(Int, Int)>()
  screen.press(down.repeat(6))
  for (cost, total) in [(21, 7), (17, 13), (19, 20), (22, 28)] {
    before = screen.app.relay.shell.damage
    screen.throw()
    expect screen.land() is some((damage, _)) and damage == before + cost
    dots = screen.crack_dots()
    expect dots.size == total and earlier.all(dot => dots.has(dot))
    expect is_clear_crack(dots.filter(dot => not earlier.has(dot)))
    earlier = dots
    screen.tick(60)
  }
}

test "in any game, the close-up shows every crack and no other gap, with color or without" (
  seed: Int,
  columns: Columns,
  rows: Rows,
  passes: Passes,
  aim: Aim,
) {
  var screen = Screen((columns, rows), seed)
  for pass in passes { screen.play(pass) }
  set_aim(edit screen.app.relay, aim)
  screen.expect_true_close_up()
}

test "the close-up is true at each zoom, before a throw and after a clumsy catch" {
  var screen = Screen(each((60, 20), (80, 24), (160, 50), (241, 69), (241, 70)), seed: 7)
  screen.expect_true_close_up()
  pass_standing(edit screen.app.relay)
  expect screen.app.relay.shell.cracks.size == 1
  screen.expect_true_close_up()
}

test "the path, boughs and monkeys pass behind the close-up without changing it" {
  var screen = Screen(each((60, 20), (80, 24)), seed: 7)
  for _ in 0..each(0, 2) { pass_standing(edit screen.app.relay) }
  set_aim(edit screen.app.relay, Aim { forward: 24, upward: 24 })
  screen.press(" ")
  while screen.app.relay.egg is :flying(_) {
    screen.expect_true_close_up()
    screen.tick()
  }
}

// Returns how many half cells of the close-up are filled, on a terminal with no color.
fn count_filled(shell: Shell) -> Int {
  var picture = Picture.new(width, height, (_, _) => :usual), frame = Frame.new((width, height / 2))
  draw_without_color(edit picture, 0, 0, shell.cracks)
  picture.paint(edit frame, 1)
  text = frame.text()
  2 * text.count("█") + text.count("▀") + text.count("▄")
}

test "without color, each catch that costs 1 point adds a gap, and a free one adds none" (
  start: u16,
  stride: u16,
) {
  var shell = Shell.new(), filled = count_filled(shell)
  while not shell.is_broken() {
    distance = Int(start) + shell.damage * stride
    shell.absorb_catch(2000, distance)
    expect count_filled(shell) == filled
    shell.absorb_catch(2001, distance)
    filled -= 1
    expect count_filled(shell) == filled
  }
}

test "the last crack takes what's left of the shell, and no more" {
  (cost, left) = each((60, 1), (61, 0), (150, 0))
  var shell = Shell.new()
  for distance in 0..99 { shell.absorb_catch(2001, distance) }
  shell.absorb_catch(2000 + 150 * cost, distance: 99)
  expect count_filled(shell) == left
}

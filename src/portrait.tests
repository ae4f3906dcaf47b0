// Reads the close-up back from the screen, in color and without.
import extra/tui { Frame }
import ./flight { Aim }
import ./players { pass_standing, set_aim }
import ./screen { Passes, Screen }
import ./screenshot { Screenshot, crack_black, shell_shadow, shell_white }
import ./shell { Shell }

// These are the sizes of terminal that show the close-up.
type Columns = Int where 60 <= it <= 250
type Rows = Int where 20 <= it <= 72

// Expects that the colored close-up has just these cracks, and that the plain one has gaps just
// there. Returns how many gaps it has.
fn expect_cracks(colored: Screenshot, plain: Screenshot, cracks: [Crack]) -> Size {
  egg = intact_pixels([])
  corners = colored.pixels_where((left, bottom) => {
    egg.all(
      ((x, y)) => [shell_white, shell_shadow, crack_black].has(
        colored.color_at(left + x, bottom + y)
      )
    )
  })

  expect corners.size == 1
  (left, bottom) = corners[0]
  dark = egg.filter(((x, y)) => colored.color_at(left + x, bottom + y) == crack_black)
  expect dark.sorted() == cracked_pixels(cracks).sorted()
  for (x, y) in egg {
    expect plain.is_wholly(left + x, bottom + y, is_filled: not dark.has((x, y)))

    // Whatever touched the shell would pass for more of it, and its gaps for cracks.
    for (next_x, next_y) in [(x - 1, y), (x + 1, y), (x, y - 1), (x, y + 1)] {
      if is_on_shell(next_x, next_y) { continue }
      expect plain.is_wholly(left + next_x, bottom + next_y, is_filled: false)
    }
  }

  dark.size
}

fn Screen.expect_true_close_up(edit self) {
  (colored, plain) = (Screenshot(@render()), Screenshot(@render(has_color: false)))
  cracks = @app.relay.shell.cracks
  expect expect_cracks(colored, plain, cracks) >= cracks.size
}

test "in any game, the close-up shows every crack and no other gap, with color or without" (
  seed: Int,
  columns: Columns,
  rows: Rows,
  passes: Passes,
  aim: Aim,
) {
  var screen = Screen((columns, rows), seed)
  for pass in passes { screen.play(pass) }
  set_aim(edit screen.app.relay, aim)
  screen.expect_true_close_up()
}

test "the close-up is true at each zoom, before a throw and after a clumsy catch" {
  var screen = Screen(each((60, 20), (80, 24), (160, 50), (241, 69), (241, 70)), seed: 7)
  screen.expect_true_close_up()
  pass_standing(edit screen.app.relay)
  expect screen.app.relay.shell.cracks.size == 1
  screen.expect_true_close_up()
}

test "the path, boughs and monkeys pass behind the close-up without changing it" {
  var screen = Screen(each((60, 20), (80, 24)), seed: 7)
  for _ in 0..each(0, 2) { pass_standing(edit screen.app.relay) }
  set_aim(edit screen.app.relay, Aim { forward: 24, upward: 24 })
  screen.press(" ")
  while screen.app.relay.egg is :flying(_) {
    screen.expect_true_close_up()
    screen.app.tick()
  }
}

// Returns how many half cells of the close-up are filled, on a terminal with no color.
fn count_filled(shell: Shell) -> Int {
  var picture = Picture.new(width, height, (_, _) => :usual), frame = Frame.new((width, height / 2))
  draw_without_color(edit picture, 0, 0, shell.cracks)
  picture.paint(edit frame, 1)
  text = frame.text()
  2 * text.count("█") + text.count("▀") + text.count("▄")
}

test "without color, each catch that costs 1 point adds a gap, and a free one adds none" (
  start: u16,
  stride: u16,
) {
  var shell = Shell.new(), filled = count_filled(shell)
  while not shell.is_broken() {
    distance = Int(start) + shell.damage * stride
    shell.absorb_catch(2000, distance)
    expect count_filled(shell) == filled
    shell.absorb_catch(2001, distance)
    filled -= 1
    expect count_filled(shell) == filled
  }
}

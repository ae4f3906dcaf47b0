// These tests run the real main on a fake terminal. Time is simulated, so waiting takes no time.
import sockets { FakeSignals }
import system { FakeEnv, FakeLog, FakeStdin, FakeStdout }
import unix { FakeTerminal }
import extra/tui { Frame, Pane }
import ./flight { Aim }
import ./players { set_aim }
import ./screenshot { Screenshot, close_up_in, crack_black, shell_shadow, shell_white }

with Env = FakeEnv.new(),
  Log = FakeLog.new(),
  Signals = FakeSignals.new(),
  Stdin = FakeStdin { input: [], stays_open: true },
  Stdout, Console = FakeStdout.new(),
  Terminal = FakeTerminal.new()

test "q quits, and the terminal is put back" {
  // If the q were lost, the program would rightly keep running.
  run_as_written()
  Stdin.after(1s, " ")
  Stdin.after(2s, "q")
  expect main() == 0 and Terminal.mode is :normal
  expect Stdout.out.contains("Carried")
}

test "a capital Q quits too, after P and R" {
  run_as_written()
  Env.arguments = ["7"]
  Stdin.after(1s, "P")
  Stdin.after(2s, "R")
  Stdin.after(3s, "Q")
  expect main() == 0
}

test "Ctrl-C isn't a success" {
  run_as_written()
  Stdin.after(1s, "\x03")
  expect main() == 130
}

test "the terminal is put back after SIGTERM" {
  run_as_written()  // If the signal were lost, the program would rightly keep running.
  Signals.after(1s, :term)
  _ = main()
  expect Terminal.mode is :normal and Signals.exit_signal == :term
}

test "it says so if there's no terminal" {
  Terminal.attached = false
  expect main() == 1 and Log.lines.any(line => line.contains("can't use the terminal"))
}

test "the seed on the command line picks the forest" {
  run_as_written()
  seed = each(1..=4)
  Env.arguments = ["{seed}"]
  Stdin.after(1s, "\x1b[C".repeat(12) + "\x1b[A".repeat(14))
  Stdin.after(2s, "q")
  expect main() == 0

  // The last mark drawn, for the hardest throw's receiver, shows how far apart the trees are.
  var relay = App.new(seed).relay
  set_aim(edit relay, Aim { forward: 28, upward: 28 })
  relay.throw()
  output = Stdout.out.utf8_lossy()
  marks = output.split_text(" m ▶").list()
  expect marks[marks.size - 2].ends_with(" {relay.troop[relay.player].x / 1000}")
}

// Plays seed 7 for a time after these keys, and returns what the terminal then shows.
fn screen_after(keys: Str, has_color: Bool, time: Duration = 3s) -> Frame {
  Env.arguments = ["7"]
  Env.vars = Map.of_pairs([("TERM", "xterm-256color"), ("COLORTERM", "truecolor")])
  if not has_color { Env.vars["NO_COLOR"] = "1" }
  Stdout.out = []
  Stdin.after(1s, keys)
  Stdin.after(1s + time, "q")
  expect main() == 0

  // The game is gone once the program has left the alternate screen.
  var pane = Pane.new(80, 24, 0)
  output = Stdout.out
  _ = pane.push(output.cut_bytes("\x1b[?1049l").0)
  pane.frame(0)
}

test "with NO_COLOR, the close-up of a sound egg is solid" {
  run_as_written()
  solid: List<Text> = [
    "   ▄███▄   ",
    " ▄███████▄ ",
    "▄█████████▄",
    "███████████",
    "███████████",
    "▀█████████▀",
    "  ▀█████▀  ",
  ]

  expect close_up_in(screen_after("\x1b[B", has_color: false)) == solid
}

test "with NO_COLOR, the close-up's gaps are just the cracks of the same game in color" {
  run_as_written()
  keys = "\x1b[B\x1b[B "
  frame = screen_after(keys, has_color: false)
  expect frame.text().contains("Damage 21/100")
  (colored, plain) = (Screenshot(screen_after(keys, has_color: true)), Screenshot(frame))
  for color in [shell_white, shell_shadow, crack_black] {
    pixels = colored.pixels_of(color).filter(((x, y)) => x >= 67 and y >= 28)
    expect pixels.size > 0
    expect pixels.all(((x, y)) => plain.is_wholly(x, y, is_filled: color != crack_black))
  }
}

test "with NO_COLOR, a high lob has its mark" {
  run_as_written()
  frame = screen_after("\x1b[A".repeat(14) + " ", has_color: false, time: 2s)
  expect frame.text().lines()[1].contains(" ▲ 6 m")
}

test "the forecast and the cues reach the terminal, with color or without" {
  run_as_written()
  has_color = each(true, false)
  expect screen_after("\x1b[B".repeat(6), has_color).text().contains("\n Costs up to 18.")
  expect screen_after(" ", has_color, time: 1s).text().contains("m/s   → ••      ↓ ••••••")
}

// Types into the built program, PROGRAM, on a terminal of its own, and checks what it draws.
import exec
import net
import settings
import tasks
import extra/tui

// Plays the program's output on `screen`, which is a terminal emulator, until that shows `text`.
fn wait_for(terminal: net.Conn, edit screen: tui.Pane, text: Str) {
  while not screen.frame(0).text().contains(text) {
    output = tasks.limit_waits(10s, () => terminal.next()) catch _ { none }
    _ = screen.push(output else panic("it didn't show {text}, but {screen.frame(0).text()}"))
  }
}

fn main() {
  program = settings.program("PROGRAM") else panic("PROGRAM isn't set")
  options = exec.Start {
    input: :terminal,
    output: :terminal,
    rows: 24,
    columns: 80,
    input_permit: exec.any_input(),
  }

  :started(child) = exec.start("{program} 1", options) else panic("it didn't start")
  terminal = Exec.stream(child, :input) else panic("it has no terminal")
  var screen = tui.Pane.new(80, 24, 0)
  wait_for(terminal, edit screen, "Carried 0 m")

  // The highest lobs take the longest to forecast, and each has to take less than a tick.
  (up, down, right, left) = ("\x1b[A", "\x1b[B", "\x1b[C", "\x1b[D")
  sweep = up.repeat(14) + (right.repeat(12) + left.repeat(12)).repeat(8) + down.repeat(14)
  start = Clock.monotonic()
  terminal.add("{sweep}c".bytes)
  wait_for(terminal, edit screen, "Aim just over the gold monkey.")
  time_per_aim = (Clock.monotonic() - start) / sweep.count("\x1b")
  if time_per_aim > 1s / 30 { panic("each aim took {time_per_aim}") }
  terminal.add("c".bytes)

  // Lower the aim onto the next monkey, who stands still and takes a clumsy catch.
  terminal.add("\x1b[B\x1b[B\x1b[B ".bytes)
  wait_for(terminal, edit screen, "Speed gap")
  wait_for(terminal, edit screen, "Stand still")
  wait_for(terminal, edit screen, "Crack!")
  wait_for(terminal, edit screen, "Carried 6 m")
  terminal.add("q".bytes)

  // Read to the end, since it can't end while the terminal's buffer is full.
  while tasks.limit_waits(10s, () => terminal.next()) is not none {}
  if not exec.wait_for_end(child) is :exited(0) { panic("it didn't end cleanly") }
}

// The panel that a pause shows.
import extra/term_ui as ui

// The full help needs this many, with its border.
const full_help_width = 60

// Each help has nine lines, which leaves the bottom line clear on a terminal with 12 rows.
const full_help = """
  Holding the egg
    ← →  throw slower or faster      ↑ ↓  higher or lower
    Space throws, and you become the gold monkey.
  Catching it: match its speed, or it cracks
    →  run with it     ←  stop, and then run back
    ↓  dip the branch under a steep lob     ↑  leap
  The coach says what a catch can cost, if you press each
    key once while it reads NOW. C hides or shows it.
  P carries on, R starts again, Q quits.
  """

// This just fits 40 columns.
const narrow_help = """
  Aim: ← → for speed, ↑ ↓ for height.
  Space throws. You become the gold
  monkey, and match the egg's speed:
    → run with it     ← stop, run back
    ↓ dip the branch  ↑ leap
  The coach says what a catch can cost
  if you press each key once, at NOW.
  C hides or shows the coach.
  P carries on, R restarts, Q quits.
  """

pub fn show() {
  ui.overlay(:center, width: :fixed(full_help_width), () => {
    ui.with_size(height: :fit, (columns, _) => {
      help = if columns < full_help_width { narrow_help } else { full_help }
      ui.panel("Paused", padding: (1, 0), () => ui.text(help))
    })
  })
}

// The words around the picture: the score, advice on catching, and how a run ended.
import extra/term_ui as ui
import extra/tui { Color, Run, Style }
import ./coach { Advice, Cue }
import ./motion { meter }
import ./reason { Verdict }
import ./relay { Loss, Relay }
import ./shell { Crack, breaking_damage, catch_damage }

const bar_width = 10

// The full top and bottom lines need this many columns.
const full_line_width = 76

// The full help needs this many, with its border.
const full_help_width = 60

// A cue's countdown.
const ticks_per_dot = 4
const most_dots = 6

// The speed gap takes this many columns at 10 m/s or more, and a cue this many with all its dots.
const gauge_width = 19
const cue_width = 10

fn meters(length: Int) -> Text { "{length / meter} m" }

fn plain(text: Str) -> Run { Run { text } }

fn bold(text: Str, color: Color = :usual) -> Run {
  Run { text, style: Style { color, bold: true } }
}

table color_of_catch(damage: Size) -> Color {
  0      => :green
  1..=10 => :yellow
  else   => :red
}

fn width_of(runs: [Run]) -> Int { runs.sum(run => run.text.char_count()) }

// Shows as many whole runs as fit, so that no word or figure is cut in two. `runs_for` is told
// how many columns there are.
fn line(runs_for: fn(Size) -> List<Run>) {
  ui.with_size(height: :fixed(1), (columns, _) => {
    var runs = runs_for(columns)
    while width_of(runs) > columns { _ = runs.pop() }
    ui.styled_text(runs, wraps: false)
  })
}

pub fn score_line(relay: Relay, best: Int) {
  line(columns => score_runs(relay, best, is_narrow: columns < full_line_width))
}

// The bird is drawn nearer than she is, so a narrow line makes room for her true gap.
fn score_runs(relay: Relay, best: Int, is_narrow: Bool) -> List<Run> {
  damage = relay.shell.damage
  gap = relay.bird.gap_to(relay.egg_position())
  gap_color: Color = if gap < 5 * meter { :red } else { :usual }
  if is_narrow {
    return [
      bold(" Carried {meters(relay.distance)}"),
      plain("  Damage {damage}"),
      bold("  Bird {meters(gap)}", gap_color),
      plain("  Best {meters(best)}"),
    ]
  }

  filled = min(damage * bar_width / breaking_damage, bar_width)
  [
    bold(" Carried {meters(relay.distance)}"),
    plain("   Damage {damage}/{breaking_damage} "),
    bold("█".repeat(filled), :red),
    plain("░".repeat(bar_width - filled)),
    bold("   Bird {meters(gap)} behind", gap_color),
    plain("   Best {meters(best)}"),
  ]
}

pub fn advice_line(relay: Relay, advice: Advice, verdict: Verdict?) {
  line(columns => match advice {
    :silent => uncoached_runs(relay, verdict, is_narrow: columns < full_line_width)
    :forecast(price) => forecast_runs(relay, price, verdict, columns)
    :cues(run, dip) => cue_runs(relay, run, dip)
  })
}

// Each part is padded to its greatest width, so that the cues keep their columns.
fn cue_runs(relay: Relay, run: Cue?, dip: Cue?) -> List<Run> {
  gauge = padded(speed_gauge(relay), gauge_width)
  if run is none and dip is none { return [gauge, bold("  Stand still")] }
  [gauge, padded(cue_words("→", run), cue_width), padded(cue_words("↓", dip), cue_width)]
}

fn padded(run: Run, width: Size) -> Run { Run { ..run, text: run.text.pad_end(width) } }

fn cue_words(arrow: Str, cue: Cue?) -> Run {
  match cue {
    none => plain("")
    some(:wait(ticks)) => {
      dots = min(ticks.ceil_div(ticks_per_dot), most_dots)
      plain("  {arrow} {"•".repeat(dots)}")
    }
    some(:now) => bold("  {arrow} NOW", :yellow)
    some(:early) => bold("  {arrow} early", :red)
    some(:good) => bold("  {arrow} good", :green)
    some(:late) => bold("  {arrow} late", :red)
  }
}

fn forecast(price: Size?, damage: Size) -> Run {
  match price {
    none => bold(" No safe catch.", :red)
    some(0) => bold(" Free catch.", :green)
    some(most) if damage + most >= breaking_damage => bold(" May break: up to {most}.", :red)
    some(most) => bold(" Costs up to {most}.", color_of_catch(most))
  }
}

fn forecast_runs(relay: Relay, price: Size?, verdict: Verdict?, columns: Size) -> List<Run> {
  first = forecast(price, relay.shell.damage)
  endings: List<List<Run>> = if verdict is some(last) {
    is_narrow = columns < full_line_width
    (reasoned, short) =
      (verdict_run(last, is_narrow), verdict_run(last.without_reason(), is_narrow))
    [[reasoned, plain("  Arrows aim, Space throws.")], [reasoned], [short]]
  } else {
    [
      [plain(" Arrows aim, Space throws.  P is for help.")],
      [plain(" Space throws.  P is for help.")],
      [plain(" P is for help.")],
    ]
  }

  // This takes the longest ending that fits, and from 40 columns up the shortest always does.
  for ending in endings {
    runs = [first, plain(" ")] + ending
    if width_of(runs) <= columns { return runs }
  }

  [first]
}

fn uncoached_runs(relay: Relay, verdict: Verdict?, is_narrow: Bool) -> List<Run> {
  match relay.egg {
    :held => if verdict is some(last) {
      [verdict_run(last, is_narrow), plain("  Arrows aim, Space throws.")]
    } else if is_narrow {
      [plain(" Arrows aim, Space throws, P is for help")]
    } else {
      [
        bold(" Aim just over the gold monkey."),
        plain("  Arrows aim, Space throws.  P is for help."),
      ]
    }
    :flying(_) => {
      gauge = speed_gauge(relay)
      if is_narrow {
        [gauge, plain("  → run"), plain("  ↓ dip"), plain("  ↑ leap"), plain("  ← stop")]
      } else {
        [gauge, plain("   → run once it's overhead   ↓ dip   ↑ leap   ← stop")]
      }
    }
    // The summary lies over this line, and has the keys.
    :lost(_, _) => []
  }
}

fn speed_gauge(relay: Relay) -> Run {
  :flying(flight) = relay.egg else panic("only a flying egg has a speed gap")
  difference = flight.velocity.distance(relay.troop[relay.player].velocity())
  bold(
    " Speed gap {(F64(difference) / F64(meter)).to_fixed(1)} m/s",
    color_of_catch(catch_damage(difference)),
  )
}

fn verdict_run(verdict: Verdict, is_narrow: Bool) -> Run {
  bold(" {verdict.words(is_narrow)}", color_of_catch(verdict.damage))
}

// Each help has nine lines, which leaves the bottom line clear on a terminal with 12 rows.
const full_help = """
  Holding the egg
    ← →  throw slower or faster      ↑ ↓  higher or lower
    Space throws, and you become the gold monkey.
  Catching it: match its speed, or it cracks
    →  run with it     ←  stop, and then run back
    ↓  dip the branch under a steep lob     ↑  leap
  The coach says what a catch can cost, if you press each
    key once while it reads NOW. C hides or shows it.
  P carries on, R starts again, Q quits.
  """

// This just fits 40 columns.
const narrow_help = """
  Aim: ← → for speed, ↑ ↓ for height.
  Space throws. You become the gold
  monkey, and match the egg's speed:
    → run with it     ← stop, run back
    ↓ dip the branch  ↑ leap
  The coach says what a catch can cost
  if you press each key once, at NOW.
  C hides or shows the coach.
  P carries on, R restarts, Q quits.
  """

pub fn pause_help() {
  ui.overlay(:center, width: :fixed(full_help_width), () => {
    ui.with_size(height: :fit, (columns, _) => {
      help = if columns < full_help_width { narrow_help } else { full_help }
      ui.panel("Paused", padding: (1, 0), () => ui.text(help))
    })
  })
}

table headline(loss: Loss) -> Str {
  :cracked   => "One crack too many"
  :dropped   => "Splat"
  :reclaimed => "Mother has her egg back"
}

pub fn summary(relay: Relay, loss: Loss, best: Int) {
  ui.overlay(
    :bottom_right,
    width: :fixed(44),
    () => ui.panel(headline(loss), padding: (1, 0), () => {
      ui.label("You carried the egg {meters(relay.distance)}.", style: Style { bold: true })
      ui.text(crack_record(relay.shell.cracks))
      ui.label("Best {meters(best)}")
      ui.label("R starts again, Q quits.")
    }),
  )
}

fn crack_record(cracks: [Crack]) -> Text {
  if cracks.is_empty() { return "No catch left a crack." }
  entries = cracks.map(crack => "+{crack.damage} at {crack.distance / meter}m")
  "{cracks.size.with_noun("crack", "cracks")}: {entries.join(", ")}"
}

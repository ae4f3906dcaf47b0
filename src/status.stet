// The words around the picture: the score, advice on catching, and how a run ended.
import extra/term_ui as ui
import extra/tui { Color, Run, Style }
import ./flight { Direction }
import ./motion { meter }
import ./relay { Catch, Loss, Relay }
import ./shell { Crack, breaking_damage, catch_damage }

const bar_width = 10

// The full top line needs this many columns to get as far as the bird.
const full_line_width = 64

fn meters(length: Int) -> Text { "{length / meter} m" }

fn plain(text: Str) -> Run { Run { text } }

fn bold(text: Str, color: Color = :usual) -> Run {
  Run { text, style: Style { color, bold: true } }
}

table color_of_catch(damage: Size) -> Color {
  0      => :green
  1..=10 => :yellow
  else   => :red
}

pub fn score_line(relay: Relay, best: Int) {
  ui.with_size(height: :fixed(1), (columns, _) => {
    ui.styled_text(score_runs(relay, best, is_narrow: columns < full_line_width), wraps: false)
  })
}

// The bird is drawn nearer than she is, so a narrow line makes room for her true gap.
fn score_runs(relay: Relay, best: Int, is_narrow: Bool) -> List<Run> {
  damage = relay.shell.damage
  gap = relay.bird.gap_to(relay.egg_position())
  gap_color: Color = if gap < 5 * meter { :red } else { :usual }
  if is_narrow {
    return [
      bold(" Carried {meters(relay.distance)}"),
      plain("  Damage {damage}"),
      bold("  Bird {meters(gap)}", gap_color),
      plain("  Best {meters(best)}"),
    ]
  }

  filled = min(damage * bar_width / breaking_damage, bar_width)
  [
    bold(" Carried {meters(relay.distance)}"),
    plain("   Damage {damage}/{breaking_damage} "),
    bold("█".repeat(filled), :red),
    plain("░".repeat(bar_width - filled)),
    bold("   Bird {meters(gap)} behind", gap_color),
    plain("   Best {meters(best)}"),
  ]
}

pub fn advice_line(relay: Relay) {
  runs: List<Run> = match relay.egg {
    :held => [
      if relay.last_catch is some(last) {
        verdict(last)
      } else {
        bold(" Aim just over the gold monkey.")
      },
      plain("  Arrows aim, Space throws."),
      plain(if relay.has_started { "" } else { "  P is for help." }),
    ]
    :flying(flight) => [
      speed_gauge(flight.velocity.distance(relay.troop[relay.player].velocity())),
      plain("   → run once it's overhead   ↓ dip   ↑ leap   ← stop"),
    ]
    :lost(_, _) => [plain(" R starts again, Q quits.")]
  }

  ui.styled_text(runs, wraps: false)
}

fn speed_gauge(difference: Size) -> Run {
  bold(
    " Speed gap {(F64(difference) / F64(meter)).to_fixed(1)} m/s",
    color_of_catch(catch_damage(difference)),
  )
}

// Takes the way that the egg moved as its catcher saw it, and whether the egg was the faster of the
// two along that line.
table cause(slip: Direction, was_egg_faster: Bool) -> Str {
  :right | true  => "It was going faster than you ran."
  :right | false => "You ran back too fast."
  :left  | true  => "It flew backward: run ← with it."
  :left  | false => "You were outrunning it."
  :up    | true  => "It was climbing: leap ↑ with it."
  :up    | false => "You fell too fast."
  :down  | true  => "It fell hard: dip ↓ just as it lands."
  :down  | false => "You rose too fast."
}

// Names the larger part of the mismatch, so that the player knows what to try next.
fn verdict(last: Catch) -> Run {
  if last.damage == 0 { return bold(" A gentle catch!", :green) }
  slip = last.egg.minus(last.catcher)
  advice = if slip.x.abs() >= slip.y.abs() {
    cause(if slip.x > 0 { :right } else { :left }, last.egg.x.abs() > last.catcher.x.abs())
  } else {
    cause(if slip.y > 0 { :up } else { :down }, last.egg.y.abs() > last.catcher.y.abs())
  }

  bold(" Crack! +{last.damage}. {advice}", color_of_catch(last.damage))
}

const help = """
  Holding the egg
    ← →  throw slower or faster      ↑ ↓  higher or lower
    Space throws, and you become the gold monkey.

  Catching it: match its speed, or it cracks
    →  run with it     ←  stop, and then run back
    ↓  dip the branch under a steep lob     ↑  leap

  P carries on, R starts again, Q quits.
  """

pub fn pause_help() {
  ui.overlay(
    :center,
    width: :fixed(60),
    () => ui.panel("Paused", padding: (1, 0), () => ui.text(help)),
  )
}

table headline(loss: Loss) -> Str {
  :cracked   => "One crack too many"
  :dropped   => "Splat"
  :reclaimed => "Mother has her egg back"
}

pub fn summary(relay: Relay, loss: Loss) {
  ui.overlay(
    :bottom_right,
    width: :fixed(44),
    () => ui.panel(headline(loss), padding: (1, 0), () => {
      ui.label("You carried the egg {meters(relay.distance)}.", style: Style { bold: true })
      ui.text(crack_record(relay.shell.cracks))
    }),
  )
}

fn crack_record(cracks: [Crack]) -> Text {
  if cracks.is_empty() { return "No catch left a crack." }
  entries = cracks.map(crack => "+{crack.damage} at {crack.distance / meter}m")
  "{cracks.size.with_noun("crack", "cracks")}: {entries.join(", ")}"
}

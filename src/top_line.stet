// The line above the picture: the score, the damage and how far behind the bird is.
import extra/tui { Color, Run }
import ./motion { meter }
import ./relay { Relay }
import ./shell { breaking_damage }
import ./words { bold, full_line_width, line, meters, plain }

const bar_width = 10

pub fn show(relay: Relay, best: Int) {
  line(columns => score_runs(relay, best, is_narrow: columns < full_line_width))
}

// The bird is drawn nearer than she is, so a narrow line makes room for her true gap.
fn score_runs(relay: Relay, best: Int, is_narrow: Bool) -> List<Run> {
  damage = relay.shell.damage
  gap = relay.bird.gap_to(relay.egg_position())
  gap_color: Color = if gap < 5 * meter { :red } else { :usual }
  if is_narrow {
    return [
      bold(" Carried {meters(relay.distance)}"),
      plain("  Damage {damage}"),
      bold("  Bird {meters(gap)}", gap_color),
      plain("  Best {meters(best)}"),
    ]
  }

  filled = min(damage * bar_width / breaking_damage, bar_width)
  [
    bold(" Carried {meters(relay.distance)}"),
    plain("   Damage {damage}/{breaking_damage} "),
    bold("█".repeat(filled), :red),
    plain("░".repeat(bar_width - filled)),
    bold("   Bird {meters(gap)} behind", gap_color),
    plain("   Best {meters(best)}"),
  ]
}

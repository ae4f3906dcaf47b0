// The panel that says how a run ended.
import extra/term_ui as ui
import extra/tui { Style }
import ./motion { meter }
import ./relay { Loss, Relay }
import ./shell { Crack }
import ./words { meters }

table headline(loss: Loss) -> Str {
  :cracked   => "One crack too many"
  :dropped   => "Splat"
  :reclaimed => "Mother has her egg back"
}

pub fn show(relay: Relay, loss: Loss, best: Int) {
  ui.overlay(
    :bottom_right,
    width: :fixed(44),
    () => ui.panel(headline(loss), padding: (1, 0), () => {
      ui.label("You carried the egg {meters(relay.distance)}.", style: Style { bold: true })
      ui.text(crack_record(relay.shell.cracks))
      ui.label("Best {meters(best)}")
      ui.label("R starts again, Q quits.")
    }),
  )
}

fn crack_record(cracks: [Crack]) -> Text {
  if cracks.is_empty() { return "No catch left a crack." }
  entries = cracks.map(crack => "+{crack.damage} at {crack.distance / meter}m")
  "{cracks.size.with_noun("crack", "cracks")}: {entries.join(", ")}"
}

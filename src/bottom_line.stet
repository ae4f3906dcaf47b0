// The line below the picture: the coach's advice, the last catch, and the keys.
import extra/tui { Color, Run }
import ./coach { Advice, Cue }
import ./motion { meter }
import ./reason { Verdict }
import ./relay { Relay }
import ./shell { breaking_damage, catch_damage }
import ./words { bold, full_line_width, line, plain, width_of }

// A cue's countdown.
const ticks_per_dot = 4
const most_dots = 6

// The speed gap takes this many columns at 10 m/s or more, and a cue this many with all its dots.
const gauge_width = 19
const cue_width = 10

table color_of_catch(damage: Size) -> Color {
  0      => :green
  1..=10 => :yellow
  else   => :red
}

pub fn show(relay: Relay, advice: Advice, verdict: Verdict?) {
  line(columns => match advice {
    :silent => uncoached_runs(relay, verdict, is_narrow: columns < full_line_width)
    :forecast(price) => forecast_runs(relay, price, verdict, columns)
    :cues(run, dip) => cue_runs(relay, run, dip)
  })
}

// Each part is padded to its greatest width, so that the cues keep their columns.
fn cue_runs(relay: Relay, run: Cue?, dip: Cue?) -> List<Run> {
  gauge = padded(speed_gauge(relay), gauge_width)
  if run is none and dip is none { return [gauge, bold("  Stand still")] }
  [gauge, padded(cue_words("→", run), cue_width), padded(cue_words("↓", dip), cue_width)]
}

fn padded(run: Run, width: Size) -> Run { Run { ..run, text: run.text.pad_end(width) } }

fn cue_words(arrow: Str, cue: Cue?) -> Run {
  match cue {
    none => plain("")
    some(:wait(ticks)) => {
      dots = min(ticks.ceil_div(ticks_per_dot), most_dots)
      plain("  {arrow} {"•".repeat(dots)}")
    }
    some(:now) => bold("  {arrow} NOW", :yellow)
    some(:early) => bold("  {arrow} early", :red)
    some(:good) => bold("  {arrow} good", :green)
    some(:late) => bold("  {arrow} late", :red)
  }
}

fn forecast(price: Size?, damage: Size) -> Run {
  match price {
    none => bold(" No safe catch.", :red)
    some(0) => bold(" Free catch.", :green)
    some(most) if damage + most >= breaking_damage => bold(" May break: up to {most}.", :red)
    some(most) => bold(" Costs up to {most}.", color_of_catch(most))
  }
}

fn forecast_runs(relay: Relay, price: Size?, verdict: Verdict?, columns: Size) -> List<Run> {
  first = forecast(price, relay.shell.damage)
  endings: List<List<Run>> = if verdict is some(last) {
    is_narrow = columns < full_line_width
    (reasoned, short) =
      (verdict_run(last, is_narrow), verdict_run(last.without_reason(), is_narrow))
    [[reasoned, plain("  Arrows aim, Space throws.")], [reasoned], [short]]
  } else {
    [
      [plain(" Arrows aim, Space throws.  P is for help.")],
      [plain(" Space throws.  P is for help.")],
      [plain(" P is for help.")],
    ]
  }

  // This takes the longest ending that fits, and from 40 columns up the shortest always does.
  for ending in endings {
    runs = [first, plain(" ")] + ending
    if width_of(runs) <= columns { return runs }
  }

  [first]
}

fn uncoached_runs(relay: Relay, verdict: Verdict?, is_narrow: Bool) -> List<Run> {
  match relay.egg {
    :held => if verdict is some(last) {
      [verdict_run(last, is_narrow), plain("  Arrows aim, Space throws.")]
    } else if is_narrow {
      [plain(" Arrows aim, Space throws, P is for help")]
    } else {
      [
        bold(" Aim just over the gold monkey."),
        plain("  Arrows aim, Space throws.  P is for help."),
      ]
    }
    :flying(_) => {
      gauge = speed_gauge(relay)
      if is_narrow {
        [gauge, plain("  → run"), plain("  ↓ dip"), plain("  ↑ leap"), plain("  ← stop")]
      } else {
        [gauge, plain("   → run once it's overhead   ↓ dip   ↑ leap   ← stop")]
      }
    }
    // The summary lies over this line, and has the keys.
    :lost(_, _) => []
  }
}

fn speed_gauge(relay: Relay) -> Run {
  :flying(flight) = relay.egg else panic("only a flying egg has a speed gap")
  difference = flight.velocity.distance(relay.troop[relay.player].velocity())
  bold(
    " Speed gap {(F64(difference) / F64(meter)).to_fixed(1)} m/s",
    color_of_catch(catch_damage(difference)),
  )
}

fn verdict_run(verdict: Verdict, is_narrow: Bool) -> Run {
  bold(" {verdict.words(is_narrow)}", color_of_catch(verdict.damage))
}

// The line below the picture: the coach's advice, the last catch, and the keys.
import extra/tui { Color, Run }
import ./coach { Advice, Cue }
import ./motion { meter }
import ./reason { Verdict }
import ./relay { Relay }
import ./shell { breaking_damage, catch_damage }
import ./words { bold, full_line_width, line, plain, width_of }

const aim_hint = "Arrows aim"
const throw_hint = "Space throws"
const help_hint = "P is for help"

// A cue's countdown.
const ticks_per_dot = 4
const most_dots = 6

// The speed gap takes this many columns at 10 m/s or more, and a cue this many with all its dots.
const gauge_width = 19
const cue_width = 10

table color_of_catch(damage: Size) -> Color {
  0      => :green
  1..=10 => :yellow
  else   => :red
}

pub fn show(relay: Relay, advice: Advice, verdict: Verdict?) {
  line(columns => match (advice, relay.egg) {
    (:forecast(price), _) => holder_runs(forecast(price, relay.shell.damage), verdict, columns)
    (:cues(run, dip), _) => cue_runs(relay, run, dip)
    (:silent, :held) => holder_runs(none, verdict, columns)
    (:silent, :flying(_)) => catcher_runs(relay, is_narrow: columns < full_line_width)
    // The summary lies over this line, and has the keys.
    (:silent, :lost(_, _)) => []
  })
}

fn forecast(price: Size?, damage: Size) -> Run {
  match price {
    none => bold(" No safe catch.", :red)
    some(0) => bold(" Free catch.", :green)
    some(most) if damage + most >= breaking_damage => bold(" May break: up to {most}.", :red)
    some(most) => bold(" Costs up to {most}.", color_of_catch(most))
  }
}

// The forecast comes first, if the coach is shown, and then the longest ending that fits. From 40
// columns up, one always does.
fn holder_runs(forecast_run: Run?, verdict: Verdict?, columns: Size) -> List<Run> {
  (has_forecast, is_narrow) = (forecast_run is not none, columns < full_line_width)
  start: List<Run> = if forecast_run is some(first) { [first, plain(" ")] } else { [] }
  endings = match verdict {
    some(last) => endings_after_catch(last, has_forecast, is_narrow)
    none => first_endings(has_forecast, is_narrow)
  }

  for ending in endings {
    if width_of(start) + width_of(ending) <= columns { return start + ending }
  }

  start
}

// Returns the endings for a run's first throw, from the longest to the shortest.
fn first_endings(has_forecast: Bool, is_narrow: Bool) -> List<List<Run>> {
  all_hints = plain(" {aim_hint}, {throw_hint}.  {help_hint}.")
  if has_forecast {
    [[all_hints], [plain(" {throw_hint}.  {help_hint}.")], [plain(" {help_hint}.")]]
  } else if is_narrow {
    [[plain(" {aim_hint}, {throw_hint}, {help_hint}")]]
  } else {
    [[bold(" Aim just over the gold monkey."), plain(" "), all_hints]]
  }
}

// The keys are left out first. The reason for a crack only makes way for a forecast.
fn endings_after_catch(verdict: Verdict, has_forecast: Bool, is_narrow: Bool) -> List<List<Run>> {
  reasoned = verdict_run(verdict, is_narrow)
  var endings: List<List<Run>> = [[reasoned, plain("  {aim_hint}, {throw_hint}.")], [reasoned]]
  if has_forecast {
    endings.push([verdict_run(verdict.without_reason(), is_narrow)])
  }

  endings
}

fn verdict_run(verdict: Verdict, is_narrow: Bool) -> Run {
  bold(" {verdict.words(is_narrow)}", color_of_catch(verdict.damage))
}

// A catcher who has no cues is told the keys.
fn catcher_runs(relay: Relay, is_narrow: Bool) -> List<Run> {
  gauge = speed_gauge(relay)
  if is_narrow {
    [gauge, plain("  → run"), plain("  ↓ dip"), plain("  ↑ leap"), plain("  ← stop")]
  } else {
    [gauge, plain("   → run once it's overhead   ↓ dip   ↑ leap   ← stop")]
  }
}

// Each part is padded to its greatest width, so that the cues keep their columns.
fn cue_runs(relay: Relay, run: Cue?, dip: Cue?) -> List<Run> {
  gauge = padded(speed_gauge(relay), gauge_width)
  if run is none and dip is none { return [gauge, bold("  Stand still")] }
  [gauge, padded(cue_words("→", run), cue_width), padded(cue_words("↓", dip), cue_width)]
}

fn padded(run: Run, width: Size) -> Run { Run { ..run, text: run.text.pad_end(width) } }

fn cue_words(arrow: Str, cue: Cue?) -> Run {
  match cue {
    none => plain("")
    some(:wait(ticks)) => {
      dots = min(ticks.ceil_div(ticks_per_dot), most_dots)
      plain("  {arrow} {"•".repeat(dots)}")
    }
    some(:now) => bold("  {arrow} NOW", :yellow)
    some(:early) => bold("  {arrow} early", :red)
    some(:good) => bold("  {arrow} good", :green)
    some(:late) => bold("  {arrow} late", :red)
  }
}

fn speed_gauge(relay: Relay) -> Run {
  :flying(flight) = relay.egg else panic("only a flying egg has a speed gap")
  difference = flight.velocity.distance(relay.troop[relay.player].velocity())
  bold(
    " Speed gap {(F64(difference) / F64(meter)).to_fixed(1)} m/s",
    color_of_catch(catch_damage(difference)),
  )
}

// What the coach has to say about a run. It only ever reads the run, so it can't change one.
import ./arrow { Arrow }
import ./rehearsal { Presses, Rehearsal }
import ./relay { Relay }
import ./way { Way, Window, best_way }

pub type Cue = wait(ticks: Int) | now | early | good | late

// A forecast has no price if no way is safe, and a key that the way doesn't use has no cue.
pub type Advice = silent | forecast(price: Size?) | cues(run: Cue?, dip: Cue?)

data Searched { rehearsal: Rehearsal, best: Way? }

pub type Coach {
  pub is_on: Bool = true,
  // These are about the latest throw: its way, the ticks since, and each key's first press.
  way: Way? = none,
  ticks: Int = 0,
  presses: Presses = Presses {},
  // The view runs several times for each tick or key, so the last search is kept.
  searched: Searched? = none,
}
  claim if @searched is some(last) { last.best == best_way(last.rehearsal) }

pub fn Coach.new() -> Coach { Coach {} }

// Takes the run as it is just before the throw. A hidden coach follows a flight too, since it may
// be shown partway through.
pub fn Coach.note_throw(edit self, relay: Relay) {
  @way = @way_for(relay)
  (@ticks, @presses) = (0, Presses {})
}

pub fn Coach.note_tick(edit self) { @ticks += 1 }

pub fn Coach.note_arrow(edit self, arrow: Arrow) {
  if arrow is :right and @presses.run is none { @presses.run = @ticks }
  if arrow is :down and @presses.dip is none { @presses.dip = @ticks }
}

pub fn Coach.advice(edit self, relay: Relay) -> Advice {
  if not @is_on { return :silent }
  match relay.egg {
    :held => :forecast(@way_for(relay)?.price)
    :flying(_) if @way is some(way) => :cues(
      way.run.map(window => cue(window, @presses.run, @ticks)),
      way.dip.map(window => cue(window, @presses.dip, @ticks)),
    )
    :flying(_) | :lost(_, _) => :silent
  }
}

// Returns whether the ↓ cue of the latest throw was `good`, even if it was hidden.
pub fn Coach.had_good_dip(self) -> Bool {
  window = @way?.dip else return false
  cue(window, @presses.dip, @ticks) is :good
}

fn cue(window: Window, first_press: Int?, tick: Int) -> Cue {
  claim (result is :now) == (first_press is none and window.opens <= tick <= window.opens + 4)

  match first_press {
    some(press) if press < window.opens => :early
    some(press) if press <= window.last() => :good
    none if tick < window.opens => :wait(window.opens - tick)
    none if tick <= window.last() => :now
    else => :late
  }
}

// Returns the best way to catch a throw that's made now.
fn Coach.way_for(edit self, relay: Relay) -> Way? {
  // The saved search is never out of date.
  claim if Rehearsal.of(relay) is some(now) { result == best_way(now) }

  rehearsal = try Rehearsal.of(relay)
  if @searched is some(last) and last.rehearsal == rehearsal { return last.best }
  best = best_way(rehearsal)
  @searched = Searched { rehearsal, best }
  best
}

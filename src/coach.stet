// What the coach has to say about a run. It only ever reads the run, so it can't change one.
import ./rehearsal { Rehearsal }
import ./relay { Relay }
import ./way { Way, best_way }

// A forecast has no price if no way is safe.
pub type Advice = silent | forecast(price: Size?)

data Searched { rehearsal: Rehearsal, best: Way? }

pub type Coach {
  pub is_on: Bool = true,
  // The view runs several times for each tick or key, so the last search is kept.
  searched: Searched? = none,
}

pub fn Coach.new() -> Coach { Coach {} }

pub fn Coach.advice(edit self, relay: Relay) -> Advice {
  if not @is_on { return :silent }
  match relay.egg {
    :held => :forecast(@way_for(relay)?.price)
    :flying(_) | :lost(_, _) => :silent
  }
}

// Returns the best way to catch a throw that's made now.
fn Coach.way_for(edit self, relay: Relay) -> Way? {
  rehearsal = try Rehearsal.of(relay)
  if @searched is some(last) and last.rehearsal == rehearsal { return last.best }
  best = best_way(rehearsal)
  @searched = Searched { rehearsal, best }
  best
}

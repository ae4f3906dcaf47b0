// The ways to make a catch, and the search for the cheapest safe one.
import ./rehearsal { Outcome, Presses, Rehearsal }

const window_ticks = 5
const earliest_window = 10

// A safe way still catches the egg if its keys are this many ticks outside their windows.
const margin = 5

// The ticks of a flight in which to press a key.
pub data Window { opens: Int }

pub fn Window.last(self) -> Int { @opens + window_ticks - 1 }

// The windows for → and ↓, if they're pressed, and the most that the catch can then cost.
pub data Way { run: Window? = none, dip: Window? = none, price: Size }

// The lowest rank is the best. A tie in price goes to fewer keys, then to →, then to later windows.
fn Way.rank(self) -> (Int, Int, Int, Int) {
  match (@run, @dip) {
    (none, none) => (@price, 0, 0, 0)
    (some(run), none) => (@price, 1, -run.opens, 0)
    (none, some(dip)) => (@price, 2, 0, -dip.opens)
    (some(run), some(dip)) => (@price, 3, -run.opens, -dip.opens)
  }
}

// Returns none if no way is safe.
//
// Playing every way would take many ticks' time. But each window has one multiple of five, so each
// safe way has a sample in the survey, and costs at least as much. Once a safe way is found, that
// rules out most of the rest unplayed.
pub fn best_way(rehearsal: Rehearsal) -> Way? {
  samples = rehearsal.survey(earliest_window, step: window_ticks)
  var search = Search { rehearsal }
  for sample in samples.sorted_by(each => each.damage) {
    dips = windows_around(sample.presses.dip)
    for run in windows_around(sample.presses.run) {
      for dip in dips { search.consider(run, dip, least_price: sample.damage) }
    }
  }

  search.best
}

// Returns the windows that have this tick, starting with the latest.
fn windows_around(press: Int?) -> List<Window?> {
  tick = press else return [none]
  var windows = List<Window?>()
  for opens in reverse max(tick - window_ticks + 1, earliest_window)..tick + 1 {
    windows.push(Window { opens })
  }

  windows
}

// Returns the ticks at which a key may come, if it's up to `slack` outside its window.
fn ticks_near(window: Window?, slack: Size) -> List<Int?> {
  near = window else return [none]
  List.filled_by(window_ticks + 2 * slack, at => some(near.opens - slack + at))
}

// Ways overlap, so each rehearsal's outcome is kept for the others.
type Search { rehearsal: Rehearsal, outcomes: Map<Presses, Outcome?> = Map(), best: Way? = none }

// Makes this way the best, if it's safe and beats the best so far.
fn Search.consider(edit self, run: Window?, dip: Window?, least_price: Size) {
  var way = Way { run, dip, price: least_price }
  if not @is_beaten_by(way) { return }
  (runs, dips) = (ticks_near(run, 0), ticks_near(dip, 0))
  for run_at in runs {
    for dip_at in dips {
      damage = @damage_if_in_time(Presses { run: run_at, dip: dip_at }) else return
      way.price = max(way.price, damage)
      if not @is_beaten_by(way) { return }
    }
  }

  if @is_forgiving(run, dip) { @best = way }
}

fn Search.is_beaten_by(self, way: Way) -> Bool {
  best = @best else return true
  way.rank() < best.rank()
}

// Returns none unless the egg is caught, and each key comes while it's still flying.
fn Search.damage_if_in_time(edit self, presses: Presses) -> Size? {
  caught = try @outcome(presses)
  if presses.run is some(tick) and tick >= caught.ticks { return none }
  if presses.dip is some(tick) and tick >= caught.ticks { return none }
  caught.damage
}

fn Search.is_forgiving(edit self, run: Window?, dip: Window?) -> Bool {
  (runs, dips) = (ticks_near(run, margin), ticks_near(dip, margin))
  for run_at in runs {
    for dip_at in dips {
      if @outcome(Presses { run: run_at, dip: dip_at }) is none { return false }
    }
  }

  true
}

fn Search.outcome(edit self, presses: Presses) -> Outcome? {
  if @outcomes.get(presses) is some(known) { return known }
  outcome = @rehearsal.play(presses)
  @outcomes[presses] = outcome
  outcome
}

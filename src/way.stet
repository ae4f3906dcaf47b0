// The ways to make a catch, and the search for the cheapest safe one.
import ./rehearsal { Outcome, Presses, Rehearsal }

const window_ticks = 5
const earliest_window = 10

// A safe way still catches the egg if its keys are this many ticks outside their windows.
const margin = 5

// The ticks of a flight in which to press a key.
pub data Window { opens: Int }

pub fn Window.last(self) -> Int { @opens + window_ticks - 1 }

// The windows for → and ↓, if they're pressed, and the most that the catch can then cost.
pub data Way { run: Window? = none, dip: Window? = none, price: Size }

// The lowest rank is the best. A tie in price goes to fewer keys, then to →, then to later windows.
fn Way.rank(self) -> (Int, Int, Int, Int) {
  match (@run, @dip) {
    (none, none) => (@price, 0, 0, 0)
    (some(run), none) => (@price, 1, -run.opens, 0)
    (none, some(dip)) => (@price, 2, 0, -dip.opens)
    (some(run), some(dip)) => (@price, 3, -run.opens, -dip.opens)
  }
}

// A key is pressed just if it has a window, and then at most `slack` ticks outside it.
spec fn is_near(press: Int?, window: Window?, slack: Int) -> Bool {
  match window {
    none => press is none
    some(near) => press is some(tick) and near.opens - slack <= tick <= near.opens + 4 + slack
  }
}

spec fn fits(presses: Presses, run: Window?, dip: Window?, slack: Int) -> Bool {
  is_near(presses.run, run, slack) and is_near(presses.dip, dip, slack)
}

// What a way promises for a choice of ticks. Near its windows, that's just a catch. Inside them,
// each key also comes while the egg is flying, and the catch costs no more than the price.
type Promise = caught | caught_in_time(price: Int)

spec fn is_as_promised(outcome: Outcome?, presses: Presses, promise: Promise) -> Bool {
  match promise {
    :caught => outcome is not none
    :caught_in_time(price) => outcome is some(caught)
      and caught.damage <= price
      and not (presses.run is some(run) and run >= caught.ticks)
      and not (presses.dip is some(dip) and dip >= caught.ticks)
  }
}

// A promise is only kept if it holds whether the throw is hasty or not.
spec fn is_kept(rehearsal: Rehearsal, presses: Presses, promise: Promise) -> Bool {
  is_as_promised(rehearsal.play(presses), presses, promise)
    and is_as_promised(rehearsal.without_haste().play(presses), presses, promise)
}

spec fn Way.is_safe(self, rehearsal: Rehearsal) -> Bool {
  every presses: Presses {
    (not fits(presses, @run, @dip, 0) or is_kept(rehearsal, presses, :caught_in_time(@price)))
      and (not fits(presses, @run, @dip, 5) or is_kept(rehearsal, presses, :caught))
  }
}

// Returns none if no way is safe. For a hasty throw, a way has to be safe with every arrow working
// too, or its price could be gone as soon as the throw stopped being hasty.
//
// Playing every way would take many ticks' time. But each window has one multiple of five, so each
// safe way has a sample in the survey, and costs at least as much. Once a safe way is found, that
// rules out most of the rest unplayed.
//
// The survey only plays a throw with its leftovers ignored, while the search goes by the worse of
// that and every arrow working. The worse of the two can't catch an egg that the survey's play
// misses, or catch it later or for less. So no safe way lacks a sample, and none costs less.
pub fn best_way(rehearsal: Rehearsal) -> Way? {
  claim if result is some(way) { way.is_safe(rehearsal) }

  samples = rehearsal.survey(earliest_window, step: window_ticks)
  var search = Search { rehearsal }
  for sample in samples.sorted_by(each => each.damage) {
    dips = windows_around(sample.presses.dip)
    for run in windows_around(sample.presses.run) {
      for dip in dips { search.consider(run, dip, least_price: sample.damage) }
    }
  }

  search.best
}

// Returns the windows that have this tick, starting with the latest.
fn windows_around(press: Int?) -> List<Window?> {
  tick = press else return [none]
  var windows = List<Window?>()
  for opens in reverse max(tick - window_ticks + 1, earliest_window)..tick + 1 {
    windows.push(Window { opens })
  }

  windows
}

// Returns the ticks at which a key may come, if it's up to `slack` outside its window.
fn ticks_near(window: Window?, slack: Size) -> List<Int?> {
  claim every press: Int? {
    if is_near(press, window, slack) { result.has(press) }
  }

  near = window else return [none]
  var ticks = List<Int?>()
  for tick in near.opens - slack..near.opens + window_ticks + slack {
    invariant every earlier in near.opens - slack..tick { ticks.has(some(earlier)) }

    ticks.push(tick)
  }

  ticks
}

fn presses_near(run: Window?, dip: Window?, slack: Size) -> List<Presses> {
  claim every presses: Presses {
    if fits(presses, run, dip, slack) { result.has(presses) }
  }

  (runs, dips) = (ticks_near(run, slack), ticks_near(dip, slack))
  var all = List<Presses>()
  for row, run_at in runs {
    invariant every presses: Presses {
      if runs[..row].has(presses.run) and dips.has(presses.dip) { all.has(presses) }
    }

    for dip_at in dips { all.push(Presses { run: run_at, dip: dip_at }) }
  }

  all
}

// Ways overlap, so each rehearsal's outcome is kept for the others.
type Search { rehearsal: Rehearsal, outcomes: Map<Presses, Outcome?> = Map(), best: Way? = none }
  claim every presses, outcome in @outcomes { outcome == @rehearsal.play_at_worst(presses) }
  claim if @best is some(way) { way.is_safe(@rehearsal) }

// Makes this way the best, if it's safe and beats the best so far.
fn Search.consider(edit self, run: Window?, dip: Window?, least_price: Size) {
  var way = Way { run, dip, price: least_price }
  if not @is_beaten_by(way) { return }
  inside = presses_near(run, dip, slack: 0)
  for at, presses in inside {
    invariant every done in inside[..at] { is_kept(@rehearsal, done, :caught_in_time(way.price)) }

    damage = @damage_if_in_time(presses) else return
    way.price = max(way.price, damage)
    if not @is_beaten_by(way) { return }
  }

  if @is_forgiving(run, dip) { @best = way }
}

fn Search.is_beaten_by(self, way: Way) -> Bool {
  best = @best else return true
  way.rank() < best.rank()
}

// Returns none unless the egg is caught, and each key comes while it's still flying.
fn Search.damage_if_in_time(edit self, presses: Presses) -> Size? {
  claim if result is some(damage) { is_kept(@rehearsal, presses, :caught_in_time(damage)) }

  caught = try @outcome(presses)
  if presses.run is some(tick) and tick >= caught.ticks { return none }
  if presses.dip is some(tick) and tick >= caught.ticks { return none }
  caught.damage
}

fn Search.is_forgiving(edit self, run: Window?, dip: Window?) -> Bool {
  claim every presses: Presses {
    if result and fits(presses, run, dip, 5) { is_kept(@rehearsal, presses, :caught) }
  }

  for presses in presses_near(run, dip, slack: margin) {
    if @outcome(presses) is none { return false }
  }

  true
}

fn Search.outcome(edit self, presses: Presses) -> Outcome? {
  claim result == @rehearsal.play_at_worst(presses)

  if @outcomes.get(presses) is some(known) { return known }
  outcome = @rehearsal.play_at_worst(presses)
  @outcomes[presses] = outcome
  outcome
}

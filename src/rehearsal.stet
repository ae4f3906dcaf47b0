// Plays out a throw before it's made, to see how the catch would go.
import ./bird { Bird }
import ./flight { Flight }
import ./monkey { Monkey }
import ./relay { Relay }
import ./shell { catch_damage }

// How many ticks of flight come before → and ↓ are pressed, if they ever are.
pub data Presses { run: Int? = none, dip: Int? = none }

// How many ticks the egg flew before it was caught, and what the catch cost.
pub data Outcome { ticks: Int, damage: Size }

// All that a catch depends on, apart from the keys. The path ends at the ground or at the bird.
pub type Rehearsal {
  pub readonly path: List<Flight>,
  catcher: Monkey,
  // The first ticks at which → and ↓ work. An earlier press is a leftover, and does nothing.
  run_from: Size,
  dip_from: Size,
}

// Returns the rehearsal of a throw made now, or none if the egg isn't held.
pub fn Rehearsal.of(relay: Relay) -> Rehearsal? {
  plan = try relay.plan()
  Rehearsal {
    path: until_reclaimed(plan.path, relay.bird),
    catcher: relay.troop[plan.receiver],
    run_from: relay.works_from(:right),
    dip_from: relay.works_from(:down),
  }
}

// The bird follows only the egg, so she reaches it at the same tick whatever the catcher does.
fn until_reclaimed(path: [Flight], at_throw: Bird) -> [Flight] {
  var bird = copy at_throw
  for tick in 1..path.size {
    bird.chase(path[tick].position)
    if bird.has_reached(path[tick].position) { return path[..=tick] }
  }

  path
}

// Returns the same throw as if it weren't hasty. Only the claims and the tests use it.
pub fn Rehearsal.without_haste(self) -> Rehearsal { Rehearsal { ..self, run_from: 0, dip_from: 0 } }

// Returns none if the ground or the bird gets the egg first.
pub fn Rehearsal.play(self, presses: Presses) -> Outcome? {
  play_out(@path, @catcher, @without_leftovers(presses))
}

// Plays the keys both with leftovers ignored and with every arrow working. Returns the earlier
// catch's ticks and the dearer one's cost, or none unless both are caught.
pub fn Rehearsal.play_at_worst(self, presses: Presses) -> Outcome? {
  ignored = try @play(presses)
  if @without_leftovers(presses) == presses { return ignored }
  working = try play_out(@path, @catcher, presses)
  Outcome { ticks: min(ignored.ticks, working.ticks), damage: max(ignored.damage, working.damage) }
}

// A tick below 0 isn't in the flight, so it has no leftover. No way has a key that early, but the
// claims are about every tick, and they need a throw that isn't hasty to have no leftovers at all.
fn is_leftover(press: Int?, works_from: Size) -> Bool {
  press is some(tick) and 0 <= tick < works_from
}

fn Rehearsal.without_leftovers(self, presses: Presses) -> Presses {
  Presses {
    run: if is_leftover(presses.run, @run_from) { none } else { presses.run },
    dip: if is_leftover(presses.dip, @dip_from) { none } else { presses.dip },
  }
}

// Every press works here. The steps are in Relay.tick's order.
fn play_out(path: [Flight], receiver: Monkey, presses: Presses) -> Outcome? {
  var catcher = copy receiver
  for tick, egg in path[1..] {
    if presses.run == tick { catcher.steer(:right) }
    if presses.dip == tick { catcher.steer(:down) }
    catcher.tick()
    if damage_if_caught(catcher, egg) is some(damage) { return Outcome { ticks: tick + 1, damage } }
  }

  none
}

fn damage_if_caught(catcher: Monkey, egg: Flight) -> Size? {
  if not catcher.can_reach(egg.position) { return none }
  catch_damage(egg.velocity.distance(catcher.velocity()))
}

pub data Sample { presses: Presses, damage: Size }

// One line of play in a survey: the keys pressed so far, and what they've made of the catcher.
data Fork { presses: Presses, catcher: Monkey }

// Tries each key at every multiple of `step` from tick `first` on, or not at all, and returns the
// presses that catch the egg, as `play` would find them. It forks at each press, so the ticks
// before it are played once.
pub fn Rehearsal.survey(self, first: Int, step: Int) -> List<Sample> {
  var forks: List<Fork> = [Fork { presses: Presses {}, catcher: @catcher }]
  var samples = List<Sample>()
  for tick, egg in @path[1..] {
    if tick >= first and tick % step == 0 { @add_forks(edit forks, tick) }
    for at in reverse 0..forks.size {
      forks[at].catcher.tick()
      damage = damage_if_caught(forks[at].catcher, egg) else continue
      samples.push(Sample { presses: forks.swap_remove(at).presses, damage })
    }
  }

  samples
}

// Adds the forks in which →, ↓ or both are pressed at this tick.
fn Rehearsal.add_forks(self, edit forks: List<Fork>, tick: Int) {
  var runners = forks.filter(each => each.presses.run is none)
  for edit runner in runners {
    runner.presses.run = tick
    if not is_leftover(tick, @run_from) { runner.catcher.steer(:right) }
  }

  forks.append(runners)
  var dippers = forks.filter(each => each.presses.dip is none)
  for edit dipper in dippers {
    dipper.presses.dip = tick
    if not is_leftover(tick, @dip_from) { dipper.catcher.steer(:down) }
  }

  forks.append(dippers)
}

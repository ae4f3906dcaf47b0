// What lies around a run: the camera, the pace of time, the best score, the coach, and starting
// again.
import ./arrow { Arrow }
import ./coach { Coach }
import ./motion { Vector, ticks_per_second }
import ./reason { Verdict }
import ./relay { Relay }

const tick_time = 1s / ticks_per_second

// Time runs at half speed while the egg is this near the catcher's hands.
const slow_motion_range = 2500

pub type App {
  pub relay: Relay,
  // The spot that the screen is framed on.
  pub readonly camera: Vector,
  // The furthest that any run has got since the program started.
  pub readonly best: Int = 0,
  pub is_paused: Bool = false,
  pub coach: Coach = Coach.new(),
  seed: Int,
}
  // The best score outlasts a restart.
  claim every method { @best >= old @best }

pub fn App.new(seed: Int) -> App {
  relay = Relay.new(seed)
  App { camera: subject(relay), relay, seed }
}

// The camera follows the egg along, but not up and down.
fn subject(relay: Relay) -> Vector {
  Vector { x: relay.egg_position().x, y: relay.troop[relay.player].bough.root.y }
}

pub fn App.time_per_tick(self) -> Duration {
  :flying(flight) = @relay.egg else return tick_time
  is_near = flight.position.distance(@relay.troop[@relay.player].hands()) <= slow_motion_range
  if is_near { tick_time * 2 } else { tick_time }
}

// Returns none before a run's first catch.
pub fn App.verdict(self) -> Verdict? {
  @relay.last_catch.map(last => Verdict.of(last, @coach.had_good_dip()))
}

type Event = arrow(Arrow) | throw | tick

// Returns the run after an event, with no coach about. Only the claims use it.
fn uncoached(relay: Relay, event: Event) -> Relay {
  var after = copy relay
  match event {
    :arrow(arrow) => after.steer(arrow)
    :throw => after.throw()
    :tick => after.tick()
  }

  after
}

pub fn App.steer(edit self, arrow: Arrow) {
  claim identical(@relay, uncoached(old @relay, :arrow(arrow)))

  // Not even a cue notices a leftover.
  claim if (old @relay).is_leftover(arrow) { identical(self, old self) }

  // The last flight's cues still matter while the egg is held, so an aiming press mustn't count.
  if @relay.egg is :flying(_) and not @relay.is_leftover(arrow) { @coach.note_arrow(arrow) }
  @relay.steer(arrow)
}

pub fn App.throw(edit self) {
  claim identical(@relay, uncoached(old @relay, :throw))

  if @relay.egg is :held { @coach.note_throw(@relay) }
  @relay.throw()
}

pub fn App.tick(edit self) {
  claim identical(@relay, uncoached(old @relay, :tick))
  claim @best == max(old @best, @relay.distance)

  @coach.note_tick()
  @relay.tick()
  @best = max(@best, @relay.distance)
  target = subject(@relay)
  @camera = @camera.plus(Vector { x: (target.x - @camera.x) / 5, y: (target.y - @camera.y) / 5 })
}

// Starts a run in a new forest. The seed only names a forest, so it may wrap.
pub fn App.restart(edit self) {
  claim @best == old @best and @coach.is_on == old @coach.is_on
  claim @relay.is_holding(0) and @relay.distance == 0 and @relay.shell.damage == 0
  claim every arrow: Arrow { @relay.works_from(arrow) == 0 }

  self = App { ..App.new(@seed +% 1), best: @best, coach: @coach }
}

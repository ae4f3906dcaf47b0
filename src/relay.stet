// One run of the game: who has the egg, who the player is, and what a throw and a catch do.
import random
import ./arrow { Arrow }
import ./bird { Bird }
import ./flight { Aim, Flight }
import ./monkey { Monkey }
import ./motion { Vector, meter }
import ./shell { Shell, catch_damage }
import ./troop { extend_to, nearest_to, squared_gap }

// The troop goes on this far past the egg, which takes in the receiver of any throw. The longest,
// from a running leap off a pumped bough, goes about 110 m.
const lookahead = 150 * meter

// A throw is hasty if the last aiming press came at most this many ticks before it.
const hasty_ticks = 10

// That arrow is then ignored for this many ticks of the flight.
const leftover_ticks = 15

pub type Loss = cracked | dropped | reclaimed

// A held egg is in the player's hands, and nothing else records a holder, so there can't be two.
pub type Egg = held | flying(Flight) | lost(Loss, Vector)

// The velocities of the egg and its catcher as they met, what that cost, and whether the tip of
// its bough had stopped the catcher.
pub data Catch { egg: Vector, catcher: Vector, damage: Size, was_stopped_at_tip: Bool = false }

// An arrow that aimed, and the ticks for which the egg has been held and has flown since.
data AimingPress { arrow: Arrow, ticks_held: Size = 0, ticks_flown: Size = 0 }

pub type Relay {
  pub readonly troop: List<Monkey>,
  // The monkey that the player controls, which is the holder while the egg is held.
  pub readonly player: Size = 0,
  pub readonly egg: Egg = :held,
  pub readonly aim: Aim = Aim {},
  pub readonly shell: Shell = Shell.new(),
  // The score, which is the furthest from the start that the egg has been caught.
  pub readonly distance: Int = 0,
  pub readonly last_catch: Catch? = none,
  pub readonly bird: Bird,
  // The bird waits for the first throw.
  pub readonly has_started: Bool = false,
  // Each catch starts with none.
  last_press: AimingPress? = none,
  // The tip has stopped the catcher's run in the latest flight, and it hasn't moved away since.
  is_stopped_at_tip: Bool = false,
  rng: random.Rng,
}
  claim @player < @troop.size
  // The egg is broken just when it has 100 damage, and no other loss comes without its cause.
  claim (@egg is :lost(:cracked, _)) == (@shell.damage >= 100)
  claim if @egg is :lost(:dropped, egg) { egg.y <= 0 }
  claim if @egg is :lost(:reclaimed, egg) { is_at_beak(@bird, egg) }
  // The egg can't leave the first monkey without starting the chase.
  claim @has_started or (@egg is :held and @player == 0)
  // The first throw starts it, and nothing else does.
  claim every method { @has_started == (old @has_started or @egg is :flying(_)) }
  // Only a catcher is ever set running, so nobody runs on with the egg.
  claim every i in 0..@troop.size {
    @troop[i].pace is :still or (i == @player and @egg is not :held)
  }
  // Control moves only with a throw, so the egg never jumps from one holder to another.
  claim every method {
    @player == old @player or (old @egg is :held and @egg is :flying(_))
  }
  // Neither the damage nor the score ever falls, and no crack heals.
  claim every method {
    @shell.damage >= old @shell.damage and @distance >= old @distance
  }
  claim every method { (old @shell.cracks).is_prefix_of(@shell.cracks) }
  // They change only as a flight ends, and not if the egg is dropped.
  claim every method {
    (@shell == old @shell and @distance == old @distance)
      or (old @egg is :flying(_) and @egg is not :flying(_) and @egg is not :lost(:dropped, _))
  }
  // A throw's 15 ticks start from 0.
  claim if @egg is :held and @last_press is some(press) { press.ticks_flown == 0 }
  // A lost egg stays lost.
  claim every method {
    if old @egg is :lost(_, _) { @egg == old @egg }
  }

spec fn is_at_beak(bird: Bird, egg: Vector) -> Bool {
  bird.position.x == egg.x and -500 <= egg.y - bird.position.y <= 500
}

// What a throw would do now.
pub data Plan { path: List<Flight>, receiver: Size }

pub fn Relay.new(seed: Int) -> Relay {
  claim not result.has_started and result.last_press is none

  var troop = List<Monkey>(), rng = random.new(seed)
  extend_to(edit troop, lookahead, edit rng)
  Relay { bird: Bird.behind(troop[0].hands()), troop, rng }
}

pub fn Relay.is_holding(self, monkey: Size) -> Bool { @egg is :held and monkey == @player }

pub fn Relay.egg_position(self) -> Vector {
  match @egg {
    :held => @troop[@player].hands()
    :flying(flight) => flight.position
    :lost(_, position) => position
  }
}

// The egg leaves with the thrower's own velocity too, so a bouncing bough bends the throw.
pub fn Relay.plan(self) -> Plan? {
  claim (result is not none) == (@egg is :held)
  claim if result is some(plan) {
    plan.path.size > 0
      and plan.path[0].position == @egg_position()
      and plan.path[plan.path.size - 1].has_landed()
  }

  claim if result is some(plan) {
    plan.path[0].velocity.x == @aim.velocity().x + @troop[@player].velocity().x
      and plan.path[0].velocity.y == @aim.velocity().y + @troop[@player].velocity().y
  }

  claim if result is some(plan) {
    every i in 1..plan.path.size { plan.path[i] == plan.path[i - 1].next() }
  }

  claim if result is some(plan) { plan.receiver < @troop.size and plan.receiver != @player }
  claim if result is some(plan) {
    every other in 0..@troop.size {
      other == @player
        or squared_gap(plan.path, @troop[plan.receiver].hands())
          <= squared_gap(plan.path, @troop[other].hands())
    }
  }

  // A tie goes to the later monkey, who's further from the bird.
  claim if result is some(plan) {
    every later in plan.receiver + 1..@troop.size {
      later == @player
        or squared_gap(plan.path, @troop[plan.receiver].hands())
          < squared_gap(plan.path, @troop[later].hands())
    }
  }

  if @egg is not :held { return none }
  holder = @troop[@player]
  path =
    Flight { position: holder.hands(), velocity: @aim.velocity().plus(holder.velocity()) }.path()
  Plan { receiver: nearest_to(path, @troop, thrower: @player), path }
}

// Returns the first tick of the flight at which this arrow works. While the egg is held, that's for
// a throw made now.
pub fn Relay.works_from(self, arrow: Arrow) -> Size {
  press = @last_press else return 0
  if press.arrow == arrow and press.ticks_held <= hasty_ticks { leftover_ticks } else { 0 }
}

// A leftover is one more aiming tap, which slipped in just after a hasty throw.
pub fn Relay.is_leftover(self, arrow: Arrow) -> Bool {
  claim result
    == (@egg is :flying(_)
      and @last_press is some(last)
      and last.arrow == arrow
      and last.ticks_held <= 10
      and last.ticks_flown <= 14)

  press = @last_press else return false
  @egg is :flying(_) and press.ticks_flown < @works_from(arrow)
}

// These return what an arrow that works makes of the aim and of a catcher. Only the claims use
// them.
fn nudged(aim: Aim, arrow: Arrow) -> Aim {
  var after = copy aim
  after.nudge(arrow)
  after
}

fn steered(catcher: Monkey, arrow: Arrow) -> Monkey {
  var after = copy catcher
  after.steer(arrow)
  after
}

// An arrow aims while the egg is held. While it flies, any but a leftover moves the catcher.
pub fn Relay.steer(edit self, arrow: Arrow) {
  claim @egg == old @egg and @bird == old @bird
  claim if @egg is not :held { @aim == old @aim }

  // No arrow moves a holder, or any monkey but the catcher.
  claim if @egg is not :flying(_) { @troop == old @troop }
  claim @troop.size == old @troop.size
  claim every i in 0..@troop.size { i == @player or @troop[i] == (old @troop)[i] }

  // A leftover changes nothing, and any other arrow works at once.
  claim if (old self).is_leftover(arrow) { identical(self, old self) }
  claim if @egg is :held { @aim == nudged(old @aim, arrow) }
  claim if @egg is :flying(_) and not (old self).is_leftover(arrow) {
    @troop[@player] == steered((old @troop)[@player], arrow)
  }

  claim @last_press == if @egg is :held { some(AimingPress { arrow }) } else { old @last_press }

  match @egg {
    :held => {
      @aim.nudge(arrow)
      @last_press = AimingPress { arrow }
    }
    :flying(_) => if not @is_leftover(arrow) { @troop[@player].steer(arrow) }
    :lost(_, _) => {}
  }
}

pub fn Relay.throw(edit self) {
  claim if (old self).plan() is some(shown) {
    @player == shown.receiver and @egg == :flying(shown.path[0])
  }

  claim if old @egg is not :held { @egg == old @egg }
  claim @aim == old @aim and @troop == old @troop and @bird == old @bird
  claim @last_press == old @last_press

  plan = @plan() else return
  @egg = :flying(plan.path[0])
  @player = plan.receiver
  @has_started = true
  @is_stopped_at_tip = false
}

// Says what has to be true once the egg has flown this far, given the damage and score before.
spec fn Relay.has_met(self, flight: Flight, damage: Int, distance: Int) -> Bool {
  catcher = @troop[@player]
  if catcher.can_reach(flight.position) {
    @shell.damage == damage + catch_damage(flight.velocity.distance(catcher.velocity()))
      and @distance == max(distance, catcher.x)
      and @egg is not :flying(_)
      and @egg is not :lost(:dropped, _)
  } else {
    @shell.damage == damage
      and @distance == distance
      and if flight.position.y <= 0 {
        @egg == :lost(:dropped, flight.position)
      } else {
        @egg == :flying(flight) or @egg == :lost(:reclaimed, flight.position)
      }
  }
}

pub fn Relay.tick(edit self) {
  claim if @egg is :flying(now) { old @egg is :flying(before) and now == before.next() }
  claim if old @egg is :flying(before) { @has_met(before.next(), old @shell.damage, old @distance) }
  claim @shell.cracks.size
    == old @shell.cracks.size + if @shell.damage > old @shell.damage { 1 } else { 0 }
  claim @aim == old @aim

  // A catch is only put down to the tip if the catcher made it there.
  claim if old @egg is :flying(_) and @egg is :held and @last_catch is some(last) {
    not last.was_stopped_at_tip or @troop[@player].x == @troop[@player].bough.tip_x()
  }

  // The last aiming press gets one tick older, until a catch ends it.
  claim if old @last_press is none or (old @egg is :flying(_) and @egg is :held) {
    @last_press is none
  }

  claim if old @last_press is some(before) and old @egg is :held {
    @last_press is some(now)
      and now.arrow == before.arrow
      and now.ticks_held == before.ticks_held + 1
  }

  claim if old @last_press is some(before) and @egg is :flying(_) {
    @last_press is some(now)
      and (now.arrow, now.ticks_held) == (before.arrow, before.ticks_held)
      and now.ticks_flown == before.ticks_flown + 1
  }

  // The troop never runs out.
  claim @troop[@troop.size - 1].x >= @egg_position().x + 150 * meter

  // A held egg is only lost to the bird, who has to come to the holder's hands for it.
  claim if old @egg is :held {
    @egg is :held or @egg == :lost(:reclaimed, @troop[@player].hands())
  }

  // She waits for the first throw. After that she keeps coming, and takes the egg once she's at it.
  claim if not old @has_started { not @has_started and @bird == old @bird }
  claim if old @has_started and @egg is not :lost(_, _) {
    not is_at_beak(@bird, @egg_position())
      and (@bird.position.x > old @bird.position.x or @bird.position.x == @egg_position().x)
  }

  // She's never ahead of the egg, even on the tick that ends the run, and then she stays put.
  claim if old @has_started and old @egg is not :lost(_, _) {
    @bird.position.x <= @egg_position().x
  }

  claim if old @egg is :lost(_, _) { @bird == old @bird }

  is_chased = @has_started and @egg is not :lost(_, _)
  @age_last_press()
  for edit monkey in @troop { monkey.tick() }
  if @egg is :flying(flight) { @fly_to(flight.next()) }
  if is_chased { @chase() }
  extend_to(edit @troop, @egg_position().x + lookahead, edit @rng)
}

fn Relay.age_last_press(edit self) {
  edit press = @last_press else return
  if @egg is :held { press.ticks_held += 1 } else { press.ticks_flown += 1 }
}

fn Relay.fly_to(edit self, flight: Flight) {
  require @egg is :flying(_)

  catcher = @troop[@player]
  @is_stopped_at_tip =
    catcher.has_hit_tip or (@is_stopped_at_tip and catcher.x == catcher.bough.tip_x())
  if catcher.can_reach(flight.position) { return @catch_egg(flight) }
  @egg = if flight.has_landed() { :lost(:dropped, flight.position) } else { :flying(flight) }
}

fn Relay.catch_egg(edit self, flight: Flight) {
  require @egg is :flying(_)

  edit catcher = @troop[@player]
  difference = flight.velocity.distance(catcher.velocity())
  @shell.absorb_catch(difference, catcher.x)
  @last_catch = Catch {
    egg: flight.velocity,
    catcher: catcher.velocity(),
    damage: catch_damage(difference),
    was_stopped_at_tip: @is_stopped_at_tip,
  }

  @distance = max(@distance, catcher.x)
  @egg = if @shell.is_broken() { :lost(:cracked, catcher.hands()) } else { :held }
  @last_press = none
  catcher.halt()
}

// She snatches the egg from a monkey's hands or out of the air, unless it has just broken.
fn Relay.chase(edit self) {
  require @has_started

  egg = @egg_position()
  @bird.chase(egg)
  if @egg is not :lost(_, _) and @bird.has_reached(egg) { @egg = :lost(:reclaimed, egg) }
}

import ./bough { Bough, Stiffness }
import ./players {
  aim_at, pass_running, pass_standing, pumped_leap, set_aim, taunt_the_bird, throw_and_catch, wait,
}

// Other files' tests use these three too. They're here because only this file can set a run's
// fields.

// Has a throw made now be hasty with this arrow, or not hasty at all, and leaves the aim alone.
pub fn set_hasty_arrow(edit relay: Relay, hasty_arrow: Arrow?) {
  relay.last_press = hasty_arrow.map(arrow => AimingPress { arrow })
}

// Has the flying egg arrive in the catcher's hands on the next tick, with this velocity.
pub fn deliver(edit relay: Relay, velocity: Vector) {
  before_gravity = velocity.plus(Vector { x: 0, y: 120 })
  position = relay.troop[relay.player].hands()
  relay.egg = :flying(Flight { position, velocity: before_gravity })
  relay.tick()
}

// Puts the bird this far behind the egg, at the 5.2 m/s that five minutes of chasing give her.
pub fn send_fast_bird(edit relay: Relay, gap: Int) {
  perch = relay.egg_position().minus(Vector { x: gap, y: 0 })
  relay.bird = Bird.behind(perch)
  for _ in 0..30 * 60 * 5 { relay.bird.chase(perch) }
  relay.has_started = true
}

test "a throw hands control to the highlighted monkey at once" (seed: Int, aim: Aim) {
  var relay = Relay.new(seed)
  set_aim(edit relay, aim)
  plan = relay.plan() else panic("the first monkey has the egg")
  relay.throw()
  expect relay.player == plan.receiver and relay.player != 0
  expect not relay.is_holding(0) and not relay.is_holding(relay.player)
}

test "the egg flies along the path that was shown" (seed: Int, aim: Aim) {
  var relay = Relay.new(seed)
  set_aim(edit relay, aim)
  plan = relay.plan() else panic("the first monkey has the egg")
  relay.throw()
  for step in plan.path {
    if relay.egg is :held { return }
    expect relay.egg_position() == step.position
    relay.tick()
  }

  expect relay.egg is :lost(:dropped, _)
}

test "a throw from a running leap goes to the nearest monkey in the whole forest" (
  seed: Int,
  aim: Aim,
) {
  var relay = Relay.new(seed)

  // The holder is set moving as a catcher can be, with a leap off its rebounding bough.
  relay.troop[0].steer(:down)
  for _ in 0..22 { relay.tick() }
  relay.troop[0].steer(:right)
  for _ in 0..4 { relay.tick() }
  relay.troop[0].steer(:up)
  set_aim(edit relay, each(aim, Aim { forward: 28, upward: 28 }))
  relay.expect_nearest_in_forest()
}

// Expects that no monkey is nearer the path than the receiver, even among those not yet grown.
fn Relay.expect_nearest_in_forest(self) {
  plan = @plan() else panic("the egg is held")
  var forest = copy @troop, rng = copy @rng
  extend_to(edit forest, 300 * meter, edit rng)
  gaps = forest.map(monkey => {
    hands = monkey.hands()
    plan.path
      .map(step => (step.position.x - hands.x).pow(2) + (step.position.y - hands.y).pow(2))
      .min()
  })

  others = gaps[..@player] + gaps[@player + 1..]
  expect gaps[plan.receiver] == others.filter_map(gap => gap).min()
}

test "a throw from a leap off a pumped bough goes to the nearest monkey, over 100 m away" {
  relay = pumped_leap()
  expect relay.is_holding(4)
  relay.expect_nearest_in_forest()
  expect relay.plan()?.receiver == 19
}

// The ticks that a monkey spends on each part of a pump: it leaps, dips the bough, and lets it go.
data Rhythm { leap: Beat, dip: Beat, rebound: Beat }
type Beat = Int where 10 <= it <= 45

// Pumps the highest bough for ten seconds, and returns its monkey in the fastest running leap that
// it could have made in that time.
fn best_leap(stiffness: Stiffness, rhythm: Rhythm) -> Monkey {
  var monkey = Monkey.new(Bough { root: Vector { x: 0, y: 6000 }, length: 4000, stiffness })
  var leaps = List<Monkey>()
  for tick in 0..300 {
    beat = tick % (rhythm.leap + rhythm.dip + rhythm.rebound)
    if beat == 0 { monkey.steer(:up) }
    if rhythm.leap <= beat < rhythm.leap + rhythm.dip { monkey.steer(:down) }
    monkey.tick()

    var leaper = copy monkey
    leaper.steer(:right)
    for _ in 0..4 { leaper.tick() }
    leaper.steer(:up)
    leaps.push(leaper)
  }

  leaps.max_by(leaper => leaper.velocity().y) else panic("there's a leap for each tick")
}

test "however a bough is pumped, the troop goes on past where the hardest throw lands" (
  seed: Int,
  stiffness: Stiffness,
  rhythm: Rhythm,
) {
  var relay = Relay.new(seed)
  relay.troop[0] = best_leap(stiffness, rhythm)
  relay.tick()
  set_aim(edit relay, Aim { forward: 28, upward: 28 })
  plan = relay.plan() else panic("the first monkey has the egg")
  expect plan.path.all(step => step.position.x <= relay.troop[relay.troop.size - 1].x)
  relay.expect_nearest_in_forest()
}

test "a long throw skips a monkey" {
  var relay = Relay.new(1)
  aim_at(edit relay, places: 2, lead: 0, forward: 22)
  expect relay.plan()?.receiver == 2
}

test "arrows move the catcher, and not the aim, while the egg flies" {
  var relay = Relay.new(1)
  relay.throw()
  relay.steer(:right)
  relay.tick()
  expect relay.aim == Aim {} and relay.troop[1].speed > 0 and relay.troop[0].speed == 0
}

test "the last aiming arrow is ignored at ticks 0 to 14 of a throw made within 10 ticks of it" {
  (aimed, pressed) = (each(Arrow.all), each(Arrow.all))
  (ticks_held, ticks_flown) = (each(0, 10, 11), each(0, 14, 15))
  var relay = Relay.new(7)
  relay.steer(aimed)
  for _ in 0..ticks_held { relay.tick() }
  relay.throw()
  for _ in 0..ticks_flown { relay.tick() }
  before = relay.troop
  relay.steer(pressed)
  expect (relay.troop == before) == (pressed == aimed and ticks_held <= 10 and ticks_flown <= 14)
}

test "arrows change only the aim while the egg is held, at the start or after a pass" {
  var relay = Relay.new(1)
  if each(false, true) { pass_running(edit relay) }
  var steered = copy relay, aim = copy relay.aim
  arrow = each(Arrow.all)
  steered.steer(arrow)
  aim.nudge(arrow)
  wait(edit relay, 1)
  wait(edit steered, 1)
  expect steered.egg is :held and steered.troop == relay.troop
  expect steered.aim == aim and aim != relay.aim
}

test "arrows do nothing once the egg is lost" {
  var relay = Relay.new(1)
  set_aim(edit relay, Aim { forward: 4, upward: 0 })
  throw_and_catch(edit relay, :stand)
  var steered = copy relay
  steered.steer(each(Arrow.all))
  expect steered.egg is :lost(_, _) and steered.troop == relay.troop and steered.aim == relay.aim
}

test "the aim carries over from one throw to the next" {
  var relay = Relay.new(1)
  aim_at(edit relay, places: 1, lead: 0, forward: 20)
  aim = relay.aim
  throw_and_catch(edit relay, :stand)
  expect relay.is_holding(1) and relay.aim == aim and aim != Aim {}
}

// Returns a run in which the egg has just been caught by a monkey who's running and dipping.
fn just_caught() -> Relay {
  var relay = Relay.new(1)
  aim_at(edit relay, places: 2, lead: 1500, forward: 18)
  throw_and_catch(edit relay, :run_and_dip)
  relay
}

test "a throw takes on the thrower's velocity, both along and down" {
  var relay = just_caught()
  thrower = relay.troop[relay.player].velocity()
  expect thrower.x == 4000 and thrower.y < -1000

  set_aim(edit relay, Aim { forward: 8, upward: 20 })
  relay.throw()
  expect relay.egg is :flying(flight) and flight.velocity == Vector { x: 6000, y: 5000 + thrower.y }
}

test "a catcher stops within 20 cm, and its bough settles after it has thrown" {
  var relay = just_caught()
  caught_at = relay.troop[2].x
  relay.throw()
  wait(edit relay, 6)
  expect relay.troop[2].x - caught_at <= 200
  expect relay.troop[2].velocity().distance(Vector { x: 0, y: 0 }) < 100
}

test "running with the egg softens a catch" (seed: Int) {
  var standing = Relay.new(seed), running = Relay.new(seed)
  pass_standing(edit standing)
  pass_running(edit running)
  expect standing.is_holding(1) and running.is_holding(1)
  expect standing.shell.damage > running.shell.damage
}

test "dipping the bough softens the catch of a steep lob" (seed: Int) {
  var running = Relay.new(seed)
  aim_at(edit running, places: 2, lead: 1500, forward: 18)
  var dipping = copy running
  throw_and_catch(edit running, :run)
  throw_and_catch(edit dipping, :run_and_dip)
  expect running.is_holding(2) and dipping.is_holding(2)
  expect running.shell.damage > dipping.shell.damage
}

test "a catch costs by how fast the egg moves as a running catcher sees it" {
  (slip, damage) = each(
    (Vector { x: 0, y: 0 }, 0),
    (Vector { x: 1200, y: -1600 }, 0),
    (Vector { x: 1201, y: -1601 }, 1),
    (Vector { x: -4000, y: 0 }, 14),      // The egg hangs still, and the catcher runs into it.
    (Vector { x: -4000, y: -4000 }, 25),  // It falls as fast as the catcher runs.
    (Vector { x: -8000, y: 0 }, 40),      // They meet head on, at the same speed.
  )

  var relay = Relay.new(1)
  relay.throw()
  relay.steer(:right)
  for _ in 0..5 { relay.tick() }
  var catcher = copy relay.troop[1]
  catcher.tick()
  egg = catcher.velocity().plus(slip)
  deliver(edit relay, egg)
  expect relay.is_holding(1) and relay.shell.damage == damage
  expect relay.last_catch == Catch { egg, catcher: catcher.velocity(), damage }
}

// Throws, gives the catcher one tick after each of these keys, and has the egg fall into its hands.
fn Relay.is_stopped_at_tip_after(edit self, keys: [Arrow]) -> Bool {
  @throw()
  for key in keys {
    @steer(key)
    @tick()
  }

  deliver(edit self, Vector { x: 0, y: -3000 })
  @last_catch?.was_stopped_at_tip else panic("the egg was caught")
}

// Returns a run in which the second monkey is already at the tip of its bough.
fn with_receiver_at_tip() -> Relay {
  var relay = Relay.new(1)
  relay.troop[1].steer(:right)
  while not relay.troop[1].has_hit_tip { relay.troop[1].tick() }
  set_aim(edit relay, Aim { forward: 28, upward: 8 })
  set_hasty_arrow(edit relay, none)
  relay
}

test "a catcher is out of branch just if the tip stopped its run, and it has stayed there" {
  (keys, is_out): (List<Arrow>, Bool) = each(
    ([], false),
    ([:right], true),
    ([:right, :up], true),
    ([:right, :left], false),
    ([:right, :left, :right, :right, :left], false),  // It steps back, and returns gently.
    ([:right, :left, :right, :right], true),          // It runs into the tip again.
  )

  var relay = with_receiver_at_tip()
  expect relay.is_stopped_at_tip_after(keys) == is_out and relay.is_holding(1)
}

test "the trunk's end of a bough isn't its tip" {
  var relay = Relay.new(1)
  expect not relay.is_stopped_at_tip_after([:left]) and relay.is_holding(1)
}

test "running out of branch in one flight doesn't count in a later one" {
  var relay = with_receiver_at_tip()
  expect relay.is_stopped_at_tip_after([:right])
  relay.player = 0
  expect not relay.is_stopped_at_tip_after([]) and relay.is_holding(1)
}

test "a catch that's further back doesn't lower the score" {
  var relay = Relay.new(1)
  pass_standing(edit relay)
  set_aim(edit relay, Aim { forward: 4, upward: -4 })
  relay.throw()
  deliver(edit relay, Vector { x: 0, y: 0 })
  expect relay.is_holding(0) and relay.distance == relay.troop[1].x
}

test "a catch scores the catcher's distance from the start" {
  var relay = Relay.new(1)
  pass_standing(edit relay)
  expect relay.distance == relay.troop[1].bough.root.x
}

test "a miss ends the run, and scores nothing" {
  var relay = Relay.new(1)
  set_aim(edit relay, Aim { forward: 4, upward: 0 })
  relay.throw()
  wait(edit relay, 3)
  expect relay.egg is :lost(:dropped, _) and relay.distance == 0 and relay.shell.damage == 0
}

test "enough clumsy catches break the egg, and each leaves a crack" {
  var relay = Relay.new(1)
  while relay.egg is :held { pass_standing(edit relay) }
  expect relay.egg is :lost(:cracked, _) and relay.shell.damage >= 100
  expect relay.shell.cracks.map(crack => crack.distance)
    == relay.troop[1..=relay.player].map(monkey => monkey.x)
}

test "the catch that makes 100 damage breaks the egg, and still scores and counts in full" {
  var relay = Relay.new(1)
  (before, after) = each((79, 99), (80, 100), (99, 119))
  relay.shell.absorb_catch(2000 + 150 * before, distance: 0)
  relay.throw()
  deliver(edit relay, Vector { x: 3000, y: -4000 })  // That's 5 m/s, which costs 20.
  hands = relay.troop[1].hands()
  expect relay.shell.damage == after and relay.distance == hands.x
  expect relay.egg == if after < 100 { :held } else { :lost(:cracked, hands) }
}

test "the bird waits for the first throw" {
  var relay = Relay.new(1)
  wait(edit relay, 120)
  expect relay.is_holding(0) and relay.bird == Relay.new(1).bird
}

test "the bird takes the egg back from a holder who dawdles, and the score stands" {
  var relay = Relay.new(1)
  pass_standing(edit relay)
  wait(edit relay, 12)
  expect relay.is_holding(1)
  wait(edit relay, 6)
  expect relay.egg is :lost(:reclaimed, _) and relay.distance == relay.troop[1].x
}

test "the bird takes a flying egg, but only where she is" {
  var relay = Relay.new(1)
  taunt_the_bird(edit relay)
  set_aim(edit relay, Aim { forward: 4, upward: each(4, 14, 28) })
  relay.throw()
  expect relay.egg is :flying(_)
  while relay.egg is :flying(_) { relay.tick() }
  expect relay.egg is :lost(:reclaimed, _)

  (bird, egg) = (relay.bird.position, relay.egg_position())
  expect bird.x == egg.x and (bird.y - egg.y).abs() <= 500
}

test "the bird takes a held egg as soon as she's at the holder's hands, and no sooner" {
  var relay = Relay.new(1)
  pass_standing(edit relay)
  hands = relay.troop[1].hands()
  while relay.egg is :held {
    expect relay.bird.position.x < hands.x
    relay.tick()
  }

  expect relay.egg == :lost(:reclaimed, hands) and relay.bird.position == hands
}

test "the bird isn't left ahead of an egg that breaks in the catcher's hands" {
  var relay = Relay.new(1)
  relay.shell.absorb_catch(2000 + 150 * 99, distance: 0)
  relay.throw()

  // The egg falls at the far end of the catcher's reach, with the bird just behind it.
  position = relay.troop[1].hands().plus(Vector { x: 900, y: 0 })
  relay.egg = :flying(Flight { position, velocity: Vector { x: 1000, y: -5000 } })
  relay.bird = Bird.behind(position.plus(Vector { x: 11_900, y: 0 }))
  relay.tick()
  expect relay.egg is :lost(:cracked, _) and relay.bird.gap_to(relay.egg_position()) >= 0
}

test "the bird isn't left ahead of an egg that's dropped as it flies backward" {
  var relay = Relay.new(1)
  relay.throw()
  position = Vector { x: 3000, y: 100 }
  relay.egg = :flying(Flight { position, velocity: Vector { x: -3000, y: -8000 } })
  relay.bird = Bird.behind(position.plus(Vector { x: 12_000, y: 0 }))
  relay.tick()
  expect relay.egg is :lost(:dropped, _) and relay.bird.gap_to(relay.egg_position()) >= 0
}

test "a good player who takes two seconds to aim gets a long way, but not away" {
  var relay = Relay.new(each(0..5))
  while relay.egg is :held {
    wait(edit relay, 2)
    if relay.egg is :held { pass_running(edit relay) }
  }

  expect relay.distance > 100 * meter and relay.egg is :lost(:reclaimed | :cracked, _)
}

test "even a player who takes no time to aim is caught in the end" {
  var bird = Bird.behind(Vector { x: 0, y: 5000 }), egg = Vector { x: 0, y: 5000 }

  // Nothing moves the egg faster than the hardest throw from a running monkey.
  for _ in 0..30 * 60 * 20 {
    egg.x += 11_000 / 30
    bird.chase(egg)
  }

  expect bird.has_reached(egg)
}

test "wherever the last catch was made, some throw reaches the next monkey" (
  seed: Int,
  lead: Lead,
) {
  var relay = Relay.new(seed)
  aim_at(edit relay, places: 1, lead, forward: 16)
  throw_and_catch(edit relay, :run)
  if relay.egg is not :held { return }

  holder = relay.player
  wait(edit relay, 1)
  pass_standing(edit relay)
  expect relay.is_holding(holder + 1)
}

type Lead = Int where 0 <= it <= 4000
type Move = steer(Arrow) | throw | wait(Ticks)
type Ticks = Int where 1 <= it <= 40

test "each tick gives every monkey just one step" (seed: Int, keys: List<Arrow>) {
  var relay = Relay.new(seed)
  aim_at(edit relay, places: 1, lead: 0, forward: 16)
  relay.throw()
  for tick in 0..90 {
    if keys.get(tick) is some(key) { relay.steer(key) }
    var stepped = copy relay.troop
    for edit monkey in stepped { monkey.tick() }
    relay.tick()
    for index, monkey in stepped {
      expect relay.troop[index].hands() == monkey.hands()
      expect relay.troop[index].velocity() == monkey.velocity()
    }
  }
}

test "no mashing of keys throws a monkey to the ground or out of the forest" (
  seed: Int,
  moves: List<Move>,
) {
  var relay = Relay.new(seed)
  relay.throw()
  for move in moves {
    match move {
      :steer(arrow) => relay.steer(arrow)
      :throw => relay.throw()
      :wait(ticks) => for _ in 0..ticks {
        relay.tick()
        expect 0 < relay.troop[relay.player].feet().y < 12 * meter
      }
    }
  }
}

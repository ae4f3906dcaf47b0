// Players for the tests. They use only the game's keys, and only what its screen shows.
import ./app { App }
import ./flight { Aim, Flight }
import ./motion { Vector, ticks_per_second }
import ./rehearsal { Outcome, Presses }
import ./relay { Relay }
import ./troop { squared_gap }

pub fn set_aim(edit relay: Relay, aim: Aim) {
  while relay.aim.forward < aim.forward { relay.steer(:right) }
  while relay.aim.forward > aim.forward { relay.steer(:left) }
  while relay.aim.upward < aim.upward { relay.steer(:up) }
  while relay.aim.upward > aim.upward { relay.steer(:down) }
}

// Aims at a spot `lead` ahead of the monkey that's `places` further along.
pub fn aim_at(edit relay: Relay, places: Size, lead: Int, forward: Int) {
  target = relay.troop[relay.player + places].hands().plus(Vector { x: lead, y: 0 })
  holder = relay.troop[relay.player]
  aims = List.filled_by(33, notch => Aim { forward, upward: notch - 4 })
  best = aims.min_by(aim => {
    velocity = aim.velocity().plus(holder.velocity())
    squared_gap(Flight { position: holder.hands(), velocity }.path(), target)
  })

  set_aim(edit relay, best else panic("there's always an aim"))
}

pub fn wait(edit relay: Relay, seconds: Int) {
  for _ in 0..seconds * ticks_per_second { relay.tick() }
}

// How the catcher plays: it may run as the egg comes overhead, and dip as it arrives.
pub type Technique = stand | run | run_and_dip

pub fn throw_and_catch(edit relay: Relay, technique: Technique) {
  relay.throw()
  var has_dipped = false
  while relay.egg is :flying(flight) {
    hands = relay.troop[relay.player].hands()
    if technique is not :stand and flight.position.x >= hands.x - 500 { relay.steer(:right) }

    // A dip lasts half a second, so it's timed by how fast the egg falls, and not by distance.
    is_arriving = flight.position.y + flight.velocity.y / 6 < hands.y + 500
    if technique is :run_and_dip and not has_dipped and flight.velocity.y < 0 and is_arriving {
      relay.steer(:down)
      has_dipped = true
    }

    relay.tick()
  }
}

pub fn pass_standing(edit relay: Relay) {
  aim_at(edit relay, places: 1, lead: 0, forward: 16)
  throw_and_catch(edit relay, :stand)
}

// Passes to the next monkey, who stands still, and gives the camera a second to follow.
pub fn pass_and_rest(edit app: App) {
  aim_at(edit app.relay, places: 1, lead: 0, forward: 16)
  app.relay.throw()
  while app.relay.egg is :flying(_) { app.tick() }
  for _ in 0..ticks_per_second { app.tick() }
}

pub fn pass_running(edit relay: Relay) {
  aim_at(edit relay, places: 1, lead: 2000, forward: 16)
  throw_and_catch(edit relay, :run)
}

// Makes four passes, and after each lets the bird come within 40 cm. By then she's faster than a
// feeble throw.
pub fn taunt_the_bird(edit relay: Relay) {
  for _ in 0..4 {
    pass_running(edit relay)
    while relay.egg is :held and relay.bird.gap_to(relay.egg_position()) > 400 { relay.tick() }
  }
}

// Returns a run that's ready for about the longest throw there is.
pub fn pumped_leap() -> Relay {
  var relay = Relay.new(131_475), tick = 0
  set_aim(edit relay, Aim { forward: 28, upward: 28 })
  relay.throw()

  // The catcher pumps its bough, and meets the egg in a running leap.
  while relay.egg is :flying(_) {
    if tick is 5 | 55 | 65 | 71 | 87 { relay.steer(:down) }
    if tick is 28 | 110 { relay.steer(:up) }
    if tick == 107 { relay.steer(:right) }
    relay.tick()
    tick += 1
  }

  relay
}

// Makes the throw in a copy of the real game.
pub fn play_for_real(before: Relay, presses: Presses) -> Outcome? {
  var relay = copy before, ticks = 0
  relay.throw()
  while relay.egg is :flying(_) {
    if presses.run == ticks { relay.steer(:right) }
    if presses.dip == ticks { relay.steer(:down) }
    relay.tick()
    ticks += 1
  }

  if relay.egg is :lost(:dropped | :reclaimed, _) and relay.last_catch == before.last_catch {
    return none
  }

  Outcome { ticks, damage: relay.shell.damage - before.shell.damage }
}

import ./arrow { Arrow }
import ./flight { Aim }
import ./games { Game }
import ./players { play_for_real, set_aim, throw_and_catch }
import ./relay { send_fast_bird, set_hasty_arrow }

type Tick = Int where 0 <= it <= 130

test "a rehearsal ends as the real throw does" (game: Game, run: Tick?, dip: Tick?) {
  relay = game.screen().app.relay
  rehearsal = Rehearsal.of(relay) else panic("the egg is held")
  expect rehearsal.play(Presses { run, dip }) == play_for_real(relay, Presses { run, dip })
}

test "seed 7's first aim is dropped by standing still, and free with the right keys" {
  rehearsal = Rehearsal.of(Relay.new(7)) else panic("the egg is held")
  expect rehearsal.play(Presses {}) is none
  expect rehearsal.play(Presses { run: 38, dip: 57 })?.damage == 0
  expect rehearsal.play(Presses { run: 36, dip: 55 })?.damage == 2
}

test "a rehearsal ignores a leftover for just as long as the real throw does" {
  var relay = Relay.new(7)
  set_aim(edit relay, Aim { forward: 24, upward: 13 })
  set_hasty_arrow(edit relay, each(none, some(Arrow.right), some(:down)))
  presses = Presses { run: each(0, 14, 15), dip: each(0, 14, 15) }
  expect Rehearsal.of(relay)?.play(presses) == play_for_real(relay, presses)
}

test "there's nothing to rehearse once the egg is thrown" {
  var relay = Relay.new(7)
  relay.throw()
  expect Rehearsal.of(relay) is none
}

test "a rehearsal knows to the tick whether the bird or the catcher is first" {
  var relay = Relay.new(7), endings = Set<(Bool, Bool)>()
  set_aim(edit relay, Aim { upward: 12 })
  for gap in 1000..3000 by 20 {
    send_fast_bird(edit relay, gap)
    outcome = play_for_real(relay, Presses {})
    expect Rehearsal.of(relay) is some(rehearsal) and rehearsal.play(Presses {}) == outcome

    var after = copy relay
    throw_and_catch(edit after, :stand)
    endings.add((outcome is not none, after.egg is :held))
  }

  // She takes it from the air, or from the hands on the tick of the catch, or she's too late.
  expect endings.keys() == [(false, false), (true, false), (true, true)]
}

test "a survey has just the catches that playing each of its presses gives" (game: Game) {
  rehearsal = Rehearsal.of(game.screen().app.relay) else panic("the egg is held")
  var ticks: List<Int?> = [none], played = Set<Sample>()
  for tick in 10..rehearsal.path.size by 5 { ticks.push(tick) }
  for run in ticks {
    for dip in ticks {
      caught = rehearsal.play(Presses { run, dip }) else continue
      if [run, dip].any(press => press is some(tick) and tick >= caught.ticks) { continue }
      played.add(Sample { presses: Presses { run, dip }, damage: caught.damage })
    }
  }

  expect Set.of(rehearsal.survey(10, step: 5)) == played
}

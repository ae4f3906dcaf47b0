// Times the coach's forecast for every aim, from a holder who's leaping off a bouncing bough. Those
// flights are the longest, and so the slowest to search. A hasty throw has fewer safe ways to rule
// the rest out, so each aim is timed after a tap of each arrow.
import /src/arrow { Arrow }
import /src/coach { Coach }
import /src/motion { ticks_per_second }
import /src/relay { Relay }

fn press(edit relay: Relay, arrow: Arrow, times: Int) {
  for _ in 0..times { relay.steer(arrow) }
}

// The catcher pumps its bough, and meets the hardest throw in a running leap.
fn pumped_leap() -> Relay {
  var relay = Relay.new(131_475), tick = 0
  press(edit relay, :right, times: 12)
  press(edit relay, :up, times: 14)
  relay.throw()
  while relay.egg is :flying(_) {
    if tick is 5 | 55 | 65 | 71 | 87 { relay.steer(:down) }
    if tick is 28 | 110 { relay.steer(:up) }
    if tick == 107 { relay.steer(:right) }
    relay.tick()
    tick += 1
  }

  relay
}

// A new coach has no saved search.
fn time_to_forecast(relay: Relay) -> Duration {
  var coach = Coach.new()
  start = Clock.monotonic()
  if coach.advice(relay) is not :forecast(_) { panic("the egg isn't held") }
  Clock.monotonic() - start
}

// A busy machine can hold up any one try, so the quickest of a few counts.
fn is_within_a_tick(relay: Relay) -> Bool {
  for _ in 0..5 {
    if time_to_forecast(relay) < 1s / ticks_per_second { return true }
  }

  false
}

fn main() {
  var relay = pumped_leap()
  for _ in 4..=28 {
    for _ in -4..=28 {
      for arrow in Arrow.all {
        var tapped = copy relay
        tapped.steer(arrow)
        if not is_within_a_tick(tapped) {
          panic("the forecast for {tapped.aim} took over a tick, after a tap of {arrow}")
        }
      }

      relay.steer(:down)
    }

    press(edit relay, :up, times: 32)
    relay.steer(:left)
  }
}

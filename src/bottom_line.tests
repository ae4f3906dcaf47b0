import ./arrow { Arrow }
import ./motion { Vector }
import ./players { aim_at, pass_standing }
import ./relay { deliver }
import ./screen { Screen, down, right }

test "the speed gap is how fast the egg moves as the catcher sees it, however the catcher moves" {
  var screen = Screen(), has_moved = false
  screen.press(" ")
  screen.app.relay.steer(each(Arrow.right, :up, :down))
  while screen.app.relay.egg is :flying(flight) {
    catcher = screen.app.relay.troop[1].velocity()
    (across, up) = (F64(flight.velocity.x - catcher.x), F64(flight.velocity.y - catcher.y))
    speed = (across * across + up * up).sqrt().floor()
    expect screen.bottom_line().starts_with(" Speed gap {(speed / 1000.0).to_fixed(1)} m/s ")

    // It's green just when a catch would be free.
    expect (screen.color_of("Speed gap") == :green) == (speed <= 2000.0)
    has_moved = has_moved or catcher.x.abs() + catcher.y.abs() > 2000
    screen.tick()
  }

  expect has_moved
}

test "without the coach, the smallest terminal says how to throw and how to get help" {
  var screen = Screen((40, 12))
  screen.press("c")
  expect screen.shows("Space throws") and screen.shows("P is for help")
}

test "with 96 damage, a price of 4 may break the egg" {
  expect forecast(0, damage: 96).text == " Free catch."
  expect forecast(3, damage: 96).text == " Costs up to 3."
  expect forecast(4, damage: 96).text == " May break: up to 4."
  expect forecast(none, damage: 96).text == " No safe catch."
}

test "the forecast counts all of the egg's damage" {
  var screen = Screen()
  for _ in 0..5 { pass_standing(edit screen.app.relay) }
  aim_at(edit screen.app.relay, places: 1, lead: 0, forward: 16)
  expect screen.bottom_line().starts_with(" May break: up to ")
}

test "on the smallest terminal, the reason for a crack makes way for the forecast" {
  var screen = Screen((40, 12), seed: 7)
  screen.throw([(38, right), (55, down)])
  _ = screen.land()
  expect screen.bottom_line() == " No safe catch.  Crack! +2."
  screen.press("c")
  expect screen.bottom_line() == " Crack! +2. It fell hard."
}

test "every forecast fits on any terminal, with the words that always show after it" {
  var relay = Relay.new(1)
  (speed, needed) = each((0, "P is for help"), (1000, "A gentle catch!"), (16_000, "Crack! +94."))
  if speed > 0 {
    relay.throw()
    deliver(edit relay, Vector { x: 0, y: -speed })
  }

  verdict = relay.last_catch.map(last => Verdict.of(last, had_good_dip: false))
  price: Size? = each(none, some(0), some(5), some(99), some(120))
  first = forecast(price, relay.shell.damage)
  for columns in 40..=110 {
    words = holder_runs(first, verdict, columns).map(run => run.text).join("")
    expect words.starts_with("{first.text}  ")
    expect words.contains(needed) and words.char_count() <= columns

    // The other words follow where there's room.
    if columns >= 76 and relay.shell.damage > 0 {
      expect words.contains("It fell hard: dip ↓ just as it lands.")
    }

    if columns >= 100 { expect words.contains("Arrows aim, Space throws.") }
  }
}

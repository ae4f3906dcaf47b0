import ./flight { Aim }
import ./motion { Vector }
import ./players { aim_at, pass_standing, set_aim, throw_and_catch, wait }
import ./relay { deliver }
import ./screen { Screen }

test "the summary says how the run ended, and gives the score" {
  var screen = Screen()
  edit relay = screen.app.relay
  pass_standing(edit relay)
  loss = each(Loss.all)
  match loss {
    :cracked => while relay.egg is :held { pass_standing(edit relay) }
    :dropped => {
      set_aim(edit relay, Aim { forward: 8, upward: 0 })
      throw_and_catch(edit relay, :stand)
    }
    :reclaimed => wait(edit relay, 20)
  }

  (title, score) = match loss {
    :cracked => ("One crack too many", 42)
    :dropped => ("Splat", 6)
    :reclaimed => ("Mother has her egg back", 6)
  }

  expect screen.shows(title) and screen.shows("You carried the egg {score} m.")
}

test "the record lists every crack" {
  expect crack_record([]) == "No catch left a crack."
  expect crack_record([Crack { distance: 6900, damage: 4 }, Crack { distance: 21_000, damage: 17 }])
    == "2 cracks: +4 at 6m, +17 at 21m"
}

test "when a run ends, a narrow terminal has the best score and says how to start again" {
  var screen = Screen(each((40, 12), (60, 20)))
  while screen.app.relay.egg is :held { pass_standing(edit screen.app.relay) }
  screen.tick()
  expect screen.shows("R starts again, Q quits.") and screen.shows("Best 42 m")
}

test "a long record of cracks doesn't push the score or the keys out of the summary" {
  var screen = Screen((40, 12))
  edit relay = screen.app.relay
  while relay.egg is :held {
    aim_at(edit relay, places: 1, lead: 0, forward: 16)
    relay.throw()
    deliver(edit relay, Vector { x: 2100, y: 0 })
  }

  expect screen.shows("You carried the egg") and screen.shows("100 cracks: +1 at 6m")
  lines = screen.render().text().lines()
  best = lines.find_where(line => line.contains("│ Best")) else panic("it has no best score")
  expect lines[best - 1].replace("│", "").trim() == "127m, +1 at 134m, +1 at 140m, +1 at…"
  expect screen.shows("R starts again, Q quits.")
}

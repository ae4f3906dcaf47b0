import ./players { aim_at, pass_standing }
import ./screen { Screen }

test "the top line has the score, the damage, the bird and the best score" {
  var screen = Screen()
  expect screen.top_line() == " Carried 0 m   Damage 0/100 ░░░░░░░░░░   Bird 12 m behind   Best 0 m"

  for _ in 0..2 { pass_standing(edit screen.app.relay) }
  screen.tick()
  expect screen.app.relay.troop[2].x / 1000 == 13 and screen.app.relay.shell.damage == 40
  expect screen.top_line()
    == " Carried 13 m   Damage 40/100 ████░░░░░░   Bird 17 m behind   Best 13 m"
}

test "the top line has all of its words from 76 columns up" {
  (columns, line) = each(
    (75, " Carried 0 m  Damage 0  Bird 12 m  Best 0 m"),
    (76, " Carried 0 m   Damage 0/100 ░░░░░░░░░░   Bird 12 m behind   Best 0 m"),
  )

  var screen = Screen((columns, 24), seed: 7)
  expect screen.top_line() == line
}

test "the top line has the bird's true gap to the egg, held or flying, in red under 5 m" {
  var screen = Screen(), gaps = Set<Int>()
  aim_at(edit screen.app.relay, places: 1, lead: 0, forward: 16)
  screen.press(" ")
  while screen.app.relay.egg is not :lost(_, _) {
    gap = (screen.app.relay.egg_position().x - screen.app.relay.bird.position.x) / 1000
    expect screen.top_line().contains("Bird {gap} m behind")
    expect (screen.color_of("Bird") == :red) == (gap < 5)
    gaps.add(gap)
    screen.tick(5)
  }

  expect gaps.keys().sorted() == List.filled_by(16, gap => gap)
}

test "the score, the damage and the bird's gap fit on any terminal from 40 columns up" {
  var screen = Screen((each(40..=80), 12))
  while screen.app.relay.egg is :held { pass_standing(edit screen.app.relay) }
  line = screen.top_line()
  expect ["Carried 42 m", "Damage 115", "Bird 19 m"].all(words => line.contains(words))
}

test "a throw adds nothing to the top line's score until it's caught" {
  var screen = Screen()
  screen.press(" ")
  screen.wait(1s)
  expect screen.app.relay.egg_position().x > 3 * meter
  expect screen.top_line().starts_with(" Carried 0 m ") and screen.top_line().ends_with("Best 0 m")
}

test "the damage counts in full past 100, and the bar stops there" {
  var screen = Screen()
  while screen.app.relay.egg is :held { pass_standing(edit screen.app.relay) }
  expect screen.app.relay.egg_position().x / 1000 == 42 and screen.app.relay.shell.damage == 115
  expect screen.top_line().starts_with(" Carried 42 m   Damage 115/100 ██████████   Bird ")
}

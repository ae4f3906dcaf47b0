// Plays catches through the view, and reads the reason for each crack from the bottom line.
import ./screen { Screen, down, left, right }

// Throws, presses each key at its tick, and lets the flight end.
fn Screen.throw_and_press(edit self, keys: [(Int, Str)]) {
  @press(" ")
  var tick = 0
  while @app.relay.egg is :flying(_) {
    for (at, key) in keys {
      if at == tick { @press(key) }
    }

    @app.tick()
    tick += 1
  }
}

// Returns the bottom line after seed 7's first throw.
fn line_after(keys: [(Int, Str)], has_coach: Bool, size: (Int, Int) = (80, 24)) -> Text {
  var screen = Screen(size, seed: 7)
  if not has_coach { screen.press("c") }
  screen.throw_and_press(keys)
  screen.bottom_line()
}

test "a catcher who runs too soon is told that it ran out of branch" {
  (has_coach, size) = each((true, (80, 24)), (false, (80, 24)), (false, (40, 12)))
  line = line_after([(15, right), (55, down)], has_coach, size)
  expect line.contains("Crack! +46. You ran out of branch.")
}

test "the branch isn't named once the catcher has left its tip" {
  line = line_after([(15, right), (55, down), (60, left)], has_coach: each(true, false))
  expect line.contains("Crack! +44.") and not line.contains("branch")
}

test "after a good dip, I'm not told to dip" {
  (size, words) = each(
    ((80, 24), "Crack! +2. It fell hard, even with a good dip."),
    ((76, 24), "Crack! +2. It fell hard, even with a good dip."),
    ((75, 24), "Crack! +2. It fell hard."),
    ((60, 20), "Crack! +2. It fell hard."),
  )

  expect line_after([(38, right), (55, down)], has_coach: each(true, false), size).contains(words)
}

test "after an early dip or none, I'm told to dip" {
  has_coach = each(true, false)
  advice = "It fell hard: dip ↓ just as it lands."
  expect line_after([(38, right), (50, down)], has_coach).contains("Crack! +30. {advice}")
  expect line_after([(38, right)], has_coach).contains("Crack! +10. {advice}")
}

// Plays the examples in README.md, and expects the words that it gives.
import ./screen { down, right, seed_7 }

test "the README's first pass goes as it says" {
  var screen = seed_7()
  expect screen.bottom_line() == " Costs up to 2.  Arrows aim, Space throws.  P is for help."
  screen.press(down.repeat(6))
  screen.tick(each(0, 90))
  expect screen.bottom_line().starts_with(" Costs up to 18.")
  screen.throw()
  expect screen.bottom_line().ends_with("Stand still")
  _ = screen.land()
  expect screen.top_line().starts_with(" Carried 6 m   Damage 18/100")
  expect screen.bottom_line().contains("Crack! +18. It was going faster than you ran.")
}

test "the README's gentler pass goes as it says, at any ticks that read NOW" {
  (run, dip) = (each(36..=40), each(55..=59))
  var screen = seed_7()
  screen.throw()
  expect screen.bottom_line().ends_with("→ ••••••  ↓ ••••••")
  expect screen.cues_at(run).starts_with("→ NOW")
  screen.press(right)
  expect screen.cues_at(dip) == "→ good ↓ NOW"
  screen.press(down)
  expect screen.cues_at(dip) == "→ good ↓ good"
  expect screen.land() is some((0..=2, 8..=10))
  expect ["A gentle catch!", "Crack! +1.", "Crack! +2."].any(words => screen.shows(words))
}

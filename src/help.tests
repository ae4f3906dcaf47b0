import ./screen { Screen }

test "the smallest terminal has all of the help" {
  var screen = Screen((40, 12))
  screen.press("p")
  expect screen.shows(each("dip the branch", "leap", "P carries on", "Q quits"))
}

test "the help explains the coach, and leaves its line whole for C to hide and show" {
  var screen = Screen((each(40, 59, 60, 80), each(12, 13, 24)), seed: 7)
  screen.press(each("", " "))
  coached = screen.bottom_line()
  screen.press("p")
  expect ["The coach says", "NOW", "C hides or shows"].all(words => screen.shows(words))
  expect screen.bottom_line() == coached
  screen.press("c")
  expect screen.bottom_line() != coached
}

import ./motion { Vector }

fn verdict_on(x: Int, y: Int, damage: Size) -> Text {
  verdict(Catch { slip: Vector { x, y }, damage }).text
}

test "the verdict names the larger part of the mismatch" {
  expect verdict_on(900, -900, 0) == " A gentle catch!"
  expect verdict_on(4000, -2000, 17) == " Crack! +17. It was going faster than you ran."
  expect verdict_on(-3000, -2000, 11) == " Crack! +11. You were outrunning it."
  expect verdict_on(0, -5000, 20) == " Crack! +20. It fell hard: dip ↓ just as it lands."
  expect verdict_on(0, 2300, 2) == " Crack! +2. It was climbing: leap ↑ with it."
}

test "the record lists every crack" {
  expect crack_record([]) == "No catch left a crack."
  expect crack_record([Crack { distance: 6900, damage: 4 }, Crack { distance: 21_000, damage: 17 }])
    == "2 cracks: +4 at 6m, +17 at 21m"
}

const egg = Vector { x: 0, y: 5000 }

// Keeps the egg this far ahead of her for a second, and returns how far she flies.
fn Bird.fly_a_second(edit self, gap: Int) -> Int {
  start = @position.x
  for _ in 0..30 { @chase(Vector { x: @position.x + gap, y: 5000 }) }
  @position.x - start
}

test "she starts 12 m behind at 0.7 m/s, and gains 0.9 m/s in a minute" {
  var bird = Bird.behind(egg)
  expect bird.gap_to(egg) == 12_000
  flown = List.filled_by(61, _ => bird.fly_a_second(gap: 5000))
  expect flown.is_sorted() and flown[0] == 690 and flown[60] == 1590
}

test "she hurries only when she's more than 12 m behind" {
  flown = [1000, 12_000, 18_000].map(gap => {
    var bird = Bird.behind(egg)
    bird.fly_a_second(gap)
  })

  expect flown == [690, 690, 3690]
}

test "she reaches an egg that she's level with, up to half a meter above or below" {
  bird = Bird { position: egg }
  for (x, y) in [(0, 4500), (0, 5000), (0, 5500)] { expect bird.has_reached(Vector { x, y }) }
  for (x, y) in [(1, 5000), (0, 4499), (0, 5501)] { expect not bird.has_reached(Vector { x, y }) }
}

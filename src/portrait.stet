// A close-up of the egg, with a crack for each clumsy catch. A worse catch leaves a longer one.
import random
import ./picture { Picture }
import ./shell { Crack }

pub const width = 11
pub const height = 14

const whole: [Str] = [
  "....www....",
  "...wwwww...",
  "..wwwwwww..",
  ".wwwwwwwws.",
  ".wwwwwwwws.",
  "wwwwwwwwwws",
  "wwwwwwwwwws",
  "wwwwwwwwwws",
  "wwwwwwwwwss",
  "wwwwwwwwwss",
  "swwwwwwwsss",
  ".sswwwssss.",
  "..sssssss..",
  "...sssss...",
]

pub fn draw(edit picture: Picture, left: Int, bottom: Int, cracks: [Crack]) {
  picture.stamp(left, bottom, whole)
  for (x, y) in cracked_pixels(cracks) { picture.stamp(left + x, bottom + y, ["k"]) }
}

// With no color, a cell that has two colors shows a gap, and a dark pixel is as solid as a light
// one. So this has no shading, and its cracks are holes. A blank border stops what's behind it from
// sharing a cell with the shell, or running into its shape.
pub fn draw_without_color(edit picture: Picture, left: Int, bottom: Int, cracks: [Crack]) {
  for (x, y) in intact_pixels([]) {
    picture.erase(left + x - 1, bottom + y - 1, width: 3, height: 3)
  }

  for (x, y) in intact_pixels(cracked_pixels(cracks)) { picture.stamp(left + x, bottom + y, ["w"]) }
}

fn is_on_shell(x: Int, y: Int) -> Bool {
  0 <= x < width and 0 <= y < height and whole[height - 1 - y][x] != '.'
}

// A crack's shape depends only on it and on earlier ones, so old cracks stay where they are.
fn cracked_pixels(cracks: [Crack]) -> List<(Int, Int)> {
  // Each crack has a pixel for every 3 points, rounded up, until all 120 of the shell's are gone.
  claim result.size == min(cracks.sum(crack => (crack.damage + 2) / 3), 120)
  claim every pixel in result { is_on_shell(pixel.0, pixel.1) }
  claim every pixel in result { result.count(other => other == pixel) == 1 }

  var pixels = List<(Int, Int)>()
  for crack in cracks {
    var rng = random.new(crack.distance)
    var (x, y) = rng.choice(intact_pixels(pixels)) else break
    across = if x < width / 2 { 1 } else { -1 }
    var zigzag = 1
    for _ in 0..crack.damage.ceil_div(3) {
      if is_on_shell(x, y) { pixels.push_unique((x, y)) }
      if rng.chance(0.6) { zigzag = -zigzag }
      (x, y) = (x + across, y + zigzag)
    }
  }

  pixels
}

fn intact_pixels(cracked: [(Int, Int)]) -> List<(Int, Int)> {
  List
    .filled_by(width * height, at => (at % width, at / width))
    .filter(((x, y)) => is_on_shell(x, y) and not cracked.has((x, y)))
}

test "each crack shows, and leaves the earlier ones alone, up to the most that a run can have" {
  damage = each(1, 7, 30)
  cracks = List.filled_by(100.ceil_div(damage), index => Crack { distance: index * 7000, damage })
  for count in 1..=cracks.size {
    (before, after) = (cracked_pixels(cracks[..count - 1]), cracked_pixels(cracks[..count]))
    expect after.strip_prefix(before) is not none and after.size > before.size
  }
}

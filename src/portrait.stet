// A close-up of the egg, with a crack for each clumsy catch. A worse catch leaves a longer one.
import random
import ./picture { Picture }
import ./shell { Crack }

pub const width = 11
pub const height = 14
const points_per_pixel = 3

type Pixel = (Int, Int)

const whole: [Str] = [
  "....www....",
  "...wwwww...",
  "..wwwwwww..",
  ".wwwwwwwws.",
  ".wwwwwwwws.",
  "wwwwwwwwwws",
  "wwwwwwwwwws",
  "wwwwwwwwwws",
  "wwwwwwwwwss",
  "wwwwwwwwwss",
  "swwwwwwwsss",
  ".sswwwssss.",
  "..sssssss..",
  "...sssss...",
]

const sound_shell: Set<Pixel> = Set.of(intact_pixels([]))

pub fn draw(edit picture: Picture, left: Int, bottom: Int, cracks: [Crack]) {
  picture.stamp(left, bottom, whole)
  for (x, y) in cracked_pixels(cracks) { picture.stamp(left + x, bottom + y, ["k"]) }
}

// With no color, a cell that has two colors shows a gap, and a dark pixel is as solid as a light
// one. So this has no shading, and its cracks are holes. A blank border stops what's behind it from
// sharing a cell with the shell, or running into its shape.
pub fn draw_without_color(edit picture: Picture, left: Int, bottom: Int, cracks: [Crack]) {
  for (x, y) in intact_pixels([]) {
    picture.erase(left + x - 1, bottom + y - 1, width: 3, height: 3)
  }

  for (x, y) in intact_pixels(cracked_pixels(cracks)) { picture.stamp(left + x, bottom + y, ["w"]) }
}

fn is_on_shell(x: Int, y: Int) -> Bool {
  0 <= x < width and 0 <= y < height and whole[height - 1 - y][x] != '.'
}

// A crack's shape depends only on it and on earlier ones, so old cracks stay where they are.
fn cracked_pixels(cracks: [Crack]) -> List<Pixel> {
  // Each crack has a pixel for every 3 points, rounded up, until all 120 of the shell's are gone.
  claim result.size == min(cracks.sum(crack => (crack.damage + 2) / 3), 120)
  claim every pixel in result { is_on_shell(pixel.0, pixel.1) }
  claim every pixel in result { result.count(other => other == pixel) == 1 }

  var surface = Surface {}
  for at, crack in cracks {
    invariant surface.cracked.size == min(cracks[..at].sum(each => (each.damage + 2) / 3), 120)

    surface.add(crack)
  }

  surface.cracked
}

// Each of the shell's pixels is either intact or cracked.
type Surface { intact: Set<Pixel> = sound_shell, cracked: List<Pixel> = [] }
  claim @intact.size + @cracked.size == 120
  claim every pixel in @intact { is_on_shell(pixel.0, pixel.1) and not @cracked.has(pixel) }
  claim every pixel in @cracked { is_on_shell(pixel.0, pixel.1) }
  claim every pixel in @cracked { @cracked.count(other => other == pixel) == 1 }

fn Surface.add(edit self, crack: Crack) {
  claim @cracked.size == min(old @cracked.size + (crack.damage + 2) / 3, 120)

  var rng = random.new(crack.distance)
  (first, length) = (@cracked.size, crack.damage.ceil_div(points_per_pixel))
  for drawn in 0..length {
    // A crack that has no room goes on somewhere else.
    pixel = next_pixel(@cracked[first..], @intact, edit rng)
      else starting_pixel(@intact, length - drawn, edit rng)
      else return
    _ = @intact.swap_remove(pixel)
    @cracked.push(pixel)
  }
}

// Picks a pixel that has room for a crack of this length, if any has, and one inside the rim if it
// can.
fn starting_pixel(intact: Set<Pixel>, length: Int, edit rng: random.Rng) -> Pixel? {
  claim if result is some(start) { intact.has(start) } else { intact.size == 0 }

  var starts = intact.keys()
  rng.shuffle(edit starts)
  for depth in reverse 0..=8 {
    for start in starts {
      if depth_of(start) == depth and has_room(intact, start, length) { return start }
    }
  }

  starts.max_by(start => depth_of(start))
}

// Counts the shell's pixels around this one. There are at most six on the rim, and more inside it.
fn depth_of(pixel: Pixel) -> Size { around(pixel).count(((x, y)) => is_on_shell(x, y)) }

// Returns whether this many intact pixels are joined up with `start`, counting itself.
fn has_room(intact: Set<Pixel>, start: Pixel, length: Int) -> Bool {
  var reached: List<Pixel> = [start], at = 0
  while at < reached.size < length {
    for pixel in around(reached[at]) {
      if intact.has(pixel) { reached.push_unique(pixel) }
    }

    at += 1
  }

  reached.size >= length
}

// A crack grows from its end, or branches further back if that's hemmed in. It heads for where the
// most shell is left, which keeps it thin, and away from the rim and from other cracks.
fn next_pixel(crack: [Pixel], intact: Set<Pixel>, edit rng: random.Rng) -> Pixel? {
  claim if result is some(pixel) { intact.has(pixel) }

  for end in reverse crack {
    var steps = around(end).filter(pixel => intact.has(pixel))
    rng.shuffle(edit steps)
    if steps.max_by(step => around(step).count(pixel => intact.has(pixel))) is some(best) {
      return best
    }
  }

  none
}

// Returns the pixels that touch this one, at a side or a corner.
fn around(pixel: Pixel) -> List<Pixel> {
  offsets: [Pixel; 8] = [(-1, -1), (0, -1), (1, -1), (-1, 0), (1, 0), (-1, 1), (0, 1), (1, 1)]
  offsets.map(((x, y)) => (pixel.0 + x, pixel.1 + y))
}

fn intact_pixels(cracked: [Pixel]) -> List<Pixel> {
  List
    .filled_by(width * height, at => (at % width, at / width))
    .filter(((x, y)) => is_on_shell(x, y) and not cracked.has((x, y)))
}

test "each crack shows, and leaves the earlier ones alone, up to the most that a run can have" {
  damage = each(1, 7, 30)
  cracks = List.filled_by(100.ceil_div(damage), index => Crack { distance: index * 7000, damage })
  for count in 1..=cracks.size {
    (before, after) = (cracked_pixels(cracks[..count - 1]), cracked_pixels(cracks[..count]))
    expect after.strip_prefix(before) is not none and after.size > before.size
  }
}

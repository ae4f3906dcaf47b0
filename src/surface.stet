// Grows a crack over the shell of the close-up for each clumsy catch. A worse catch leaves a longer
// one.
import random
import ./shell { Crack }
import ./sprites { egg_close_up }

pub const width = 11
pub const height = 14
const points_per_pixel = 3

pub type Pixel = (Int, Int)

// The steps to the pixels that touch one, at a side or a corner.
const neighbor_offsets: [Pixel] = [
  (-1, -1),
  (0, -1),
  (1, -1),
  (-1, 0),
  (1, 0),
  (-1, 1),
  (0, 1),
  (1, 1),
]

pub const sound_shell: Set<Pixel> = Set.of(
  List
    .filled_by(width * height, at => (at % width, at / width))
    .filter(((x, y)) => is_on_shell(x, y))
)

pub fn is_on_shell(x: Int, y: Int) -> Bool {
  0 <= x < width and 0 <= y < height and egg_close_up[height - 1 - y][x] != '.'
}

// Each of the shell's pixels is either intact or cracked.
pub type Surface {
  pub readonly intact: Set<Pixel> = sound_shell,
  pub readonly cracked: List<Pixel> = [],
}
  claim @intact.size + @cracked.size == 120
  claim every pixel in @intact { is_on_shell(pixel.0, pixel.1) and not @cracked.has(pixel) }
  claim every pixel in @cracked { is_on_shell(pixel.0, pixel.1) }
  claim every pixel in @cracked { @cracked.count(other => other == pixel) == 1 }

// A crack's shape depends only on it and on earlier ones, so old cracks stay where they are.
pub fn Surface.of(cracks: [Crack]) -> Surface {
  // Each crack has a pixel for every 3 points, rounded up, until all 120 of the shell's are gone.
  claim result.cracked.size == min(cracks.sum(crack => (crack.damage + 2) / 3), 120)

  var surface = Surface {}
  for at, crack in cracks {
    invariant surface.cracked.size == min(cracks[..at].sum(each => (each.damage + 2) / 3), 120)

    surface.add(crack)
  }

  surface
}

fn Surface.add(edit self, crack: Crack) {
  claim @cracked.size == min(old @cracked.size + (crack.damage + 2) / 3, 120)

  var rng = random.new(crack.distance)
  (first, length) = (@cracked.size, crack.damage.ceil_div(points_per_pixel))
  for drawn in 0..length {
    // A crack that has no room goes on somewhere else.
    pixel = next_pixel(@cracked[first..], @intact, edit rng)
      else starting_pixel(@intact, length - drawn, edit rng)
      else return
    _ = @intact.swap_remove(pixel)
    @cracked.push(pixel)
  }
}

// Picks a pixel that has room for a crack of this length, if any has, and one inside the rim if it
// can.
fn starting_pixel(intact: Set<Pixel>, length: Int, edit rng: random.Rng) -> Pixel? {
  claim if result is some(start) { intact.has(start) } else { intact.size == 0 }

  var starts = intact.keys()
  rng.shuffle(edit starts)
  for depth in reverse 0..=neighbor_offsets.size {
    for start in starts {
      if depth_of(start) == depth and has_room(intact, start, length) { return start }
    }
  }

  starts.max_by(start => depth_of(start))
}

// Counts this pixel's neighbors on the shell. The rim is where one of a pixel's four sides is off
// the shell, and this count agrees with that because the outline has no dents. A pixel that lacks a
// side lacks a corner too, so it has six at most, and any other lacks no more than one corner.
fn depth_of(pixel: Pixel) -> Size { around(pixel).count(((x, y)) => is_on_shell(x, y)) }

// Returns whether this many intact pixels are joined up with `start`, counting itself.
fn has_room(intact: Set<Pixel>, start: Pixel, length: Int) -> Bool {
  var reached: List<Pixel> = [start], at = 0
  while at < reached.size < length {
    for pixel in around(reached[at]) {
      if intact.has(pixel) { reached.push_unique(pixel) }
    }

    at += 1
  }

  reached.size >= length
}

// A crack grows from its end, or splits further back if that's hemmed in. It heads for where the
// most shell is left, which keeps it thin, and away from the rim and from other cracks.
fn next_pixel(crack: [Pixel], intact: Set<Pixel>, edit rng: random.Rng) -> Pixel? {
  claim if result is some(pixel) { intact.has(pixel) }

  for end in reverse crack {
    var steps = around(end).filter(pixel => intact.has(pixel))
    rng.shuffle(edit steps)
    if steps.max_by(step => around(step).count(pixel => intact.has(pixel))) is some(best) {
      return best
    }
  }

  none
}

fn around(pixel: Pixel) -> List<Pixel> {
  neighbor_offsets.map(((x, y)) => (pixel.0 + x, pixel.1 + y))
}

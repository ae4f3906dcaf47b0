// Pixel art on a terminal, where each cell shows two pixels, one above the other.
import extra/tui { Color, Frame, Style }

// A sprite is rows of letters from top to bottom, and each letter names a color. A dot is clear.
table ink(letter: u8) -> Color? {
  'b'  => :rgb(190, 110, 46)   // fur
  'd'  => :rgb(104, 44, 20)    // a capuchin's cap
  'f'  => :rgb(250, 222, 178)  // its face
  'k'  => :rgb(20, 16, 16)     // eyes
  'w'  => :rgb(255, 255, 250)  // shell
  's'  => :rgb(185, 220, 235)  // shell in shadow
  'y'  => :rgb(255, 208, 40)   // yolk and beak
  'r'  => :rgb(236, 42, 38)    // feathers
  'm'  => :rgb(156, 22, 40)    // dark feathers
  'g'  => :rgb(70, 160, 70)    // leaves
  else => none
}

// (0, 0) is the bottom left. The backdrop is drawn only as the cells' background, so a terminal
// with no color still shows everything in front of it.
pub type Picture {
  pub readonly width: Size,
  pub readonly height: Size,
  backdrop: List<Color>,
  front: List<Color?>,
}

pub fn Picture.new(width: Size, height: Size, backdrop_at: fn(Int, Int) -> Color) -> Picture {
  Picture {
    width,
    height,
    backdrop: List.filled_by(width * height, at => backdrop_at(at % width, at / width)),
    front: List.filled(width * height, none),
  }
}

// Whatever falls outside is clipped.
pub fn Picture.dot(edit self, x: Int, y: Int, color: Color) {
  if 0 <= x < @width and 0 <= y < @height { @front[y * @width + x] = color }
}

// Leaves only the backdrop in a rectangle.
pub fn Picture.erase(edit self, left: Int, bottom: Int, width: Size, height: Size) {
  for y in max(bottom, 0)..min(bottom + height, @height) {
    for x in max(left, 0)..min(left + width, @width) { @front[y * @width + x] = none }
  }
}

// Draws a sprite with its bottom left corner at (x, y), and its fur in another color if one is
// given.
pub fn Picture.stamp(edit self, x: Int, y: Int, sprite: [Str], fur: Color? = none) {
  for row, letters in sprite {
    for column, letter in letters.bytes {
      color = ink(letter) else continue
      @dot(
        x + column,
        y + sprite.size - 1 - row,
        if letter == 'b' { fur else color } else { color },
      )
    }
  }
}

// Fills the frame from its bottom left, with each pixel `zoom` columns wide.
pub fn Picture.paint(self, edit frame: Frame, zoom: Size) {
  require zoom > 0, frame.columns <= @width * zoom, frame.rows * 2 <= @height * zoom

  for row in 0..frame.rows {
    half_rows_below = (frame.rows - 1 - row) * 2
    for column in 0..frame.columns {
      lower = half_rows_below / zoom * @width + column / zoom
      upper = (half_rows_below + 1) / zoom * @width + column / zoom
      (glyph, style) = cell(@front[upper], @front[lower], @backdrop[lower])
      frame.put(column, row, glyph, style)
    }
  }
}

fn cell(upper: Color?, lower: Color?, background: Color) -> (Str, Style) {
  match (upper, lower) {
    (none, none) => (" ", Style { background })
    (none, some(color)) => ("▄", Style { color, background })
    (some(color), none) => ("▀", Style { color, background })
    (some(color), some(below)) =>
      (if color == below { "█" } else { "▀" }, Style { color, background: below })
  }
}

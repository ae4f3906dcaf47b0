// Reads the picture back from a frame, as a player would see it.
import extra/tui { Color, Frame }
import ./close_up
import ./picture { Picture }
import ./shell { Crack }
import ./sprites

pub const gold: Color = :rgb(255, 196, 40)
pub const fur: Color = :rgb(190, 110, 46)
pub const cap: Color = :rgb(104, 44, 20)
pub const wood: Color = :rgb(134, 94, 44)
pub const feather: Color = :rgb(236, 42, 38)
pub const path_dot: Color = :rgb(150, 215, 205)
pub const shell_white: Color = :rgb(255, 255, 250)
pub const shell_shadow: Color = :rgb(185, 220, 235)
pub const crack_black: Color = :rgb(20, 16, 16)
const edge_mark: Color = :rgb(255, 208, 40)
pub const egg_mark: Color = :rgb(30, 70, 190)

// Half of a cell. A terminal with no color shows only whether the cell's glyph fills it.
data Dot { color: Color = :usual, is_filled: Bool = false }

// Positions are in the picture's pixels, from its bottom left. Only whole pixels count.
pub type Screenshot {
  pub readonly zoom: Size,
  pub readonly width: Size,
  pub readonly height: Size,
  // These run from the bottom up.
  lines: List<Text>,
  dots: List<List<Dot>>,
}

// Takes the whole screen, and leaves out the lines of words at its top and bottom.
pub fn Screenshot.new(frame: Frame) -> Screenshot {
  var lines = List<Text>(), dots = List<List<Dot>>()
  rows = frame.runs()
  for row in reverse 1..frame.rows - 1 {
    var line = Text(), lower = List<Dot>(), upper = List<Dot>()
    for run in rows[row] {
      line.add(run.text)
      (ink, paper) =
        (Dot { color: run.style.color, is_filled: true }, Dot { color: run.style.background })
      for glyph in run.text.chars {
        lower.push(if glyph is '▄' | '█' { ink } else { paper })
        upper.push(if glyph is '▀' | '█' { ink } else { paper })
      }
    }

    lines.push(line.pad_end(frame.columns))
    dots.append([lower, upper])
  }

  zoom = max(min(frame.columns / 80, dots.size / 44), 1)
  Screenshot { zoom, width: frame.columns / zoom, height: dots.size / zoom, lines, dots }
}

fn Screenshot.at(self, x: Int, y: Int) -> Dot {
  if not (0 <= x < @width and 0 <= y < @height) { return Dot {} }
  @dots[y * @zoom].get(x * @zoom) else Dot {}
}

pub fn Screenshot.color_at(self, x: Int, y: Int) -> Color { @at(x, y).color }

// Returns whether a pixel is on the screen, and its cell shows only the backdrop, color or no
// color.
pub fn Screenshot.is_blank(self, x: Int, y: Int) -> Bool {
  if not (0 <= x < @width and 0 <= y < @height) { return false }
  cell = [y * @zoom, (y * @zoom) ^ 1].map(half => @dots[half][x * @zoom])
  cell.all(dot => not dot.is_filled and dot.color != edge_mark and dot.color != egg_mark)
}

// Returns whether a terminal with no color shows all of a pixel as filled, or else all as a gap.
pub fn Screenshot.is_wholly(self, x: Int, y: Int, is_filled: Bool) -> Bool {
  @dots[y * @zoom..(y + 1) * @zoom].all(row => {
    List
      .filled_by(@zoom, at => row.get(x * @zoom + at) else Dot {})
      .all(dot => dot.is_filled == is_filled)
  })
}

pub fn Screenshot.pixels_where(self, is_wanted: fn(Int, Int) -> Bool) -> List<(Int, Int)> {
  var pixels = List<(Int, Int)>()
  for y in 0..@height {
    for x in 0..@width {
      if is_wanted(x, y) { pixels.push((x, y)) }
    }
  }

  pixels
}

pub fn Screenshot.pixels_of(self, color: Color) -> List<(Int, Int)> {
  @pixels_where((x, y) => @color_at(x, y) == color)
}

// Returns whether a color shows at any height, even in a pixel that the top edge cuts short.
pub fn Screenshot.has_in_column(self, x: Int, color: Color) -> Bool {
  @dots.any(row => row.get(x * @zoom)?.color == color)
}

// Returns the bottom left corner of each place where all of a small drawing shows, in its colors.
fn Screenshot.find(self, draw: fn(edit Picture)) -> List<(Int, Int)> {
  var picture = Picture.new(16, 16, (_, _) => :usual), canvas = Frame.new((16, 8))
  draw(edit picture)
  picture.paint(edit canvas, 1)
  var frame = Frame.new((16, 10))
  frame.put_frame(0, 1, canvas)
  drawing = Screenshot(frame)
  drawn = drawing.pixels_where((x, y) => drawing.color_at(x, y) != :usual)
  @pixels_where(
    (left, bottom) => drawn.all(
      ((x, y)) => @color_at(left + x, bottom + y) == drawing.color_at(x, y)
    )
  )
}

// Returns the bottom left corner of each place where all of a sprite shows.
pub fn Screenshot.places_of(self, sprite: [Str]) -> List<(Int, Int)> {
  @find((edit picture) => picture.stamp(0, 0, sprite))
}

// Returns the tip of each pointer.
pub fn Screenshot.pointers(self) -> List<(Int, Int)> {
  @places_of(sprites.pointer).map(((x, y)) => (x + 2, y))
}

// Returns whether a terminal with no color shows a pointer with this tip, and a blank all round it.
pub fn Screenshot.is_plain_pointer(self, tip: (Int, Int)) -> Bool {
  shape = [".......", ".#####.", "..###..", "...#...", "......."]
  for row, letters in shape {
    for column, letter in letters.bytes {
      if @at(tip.0 - 3 + column, tip.1 + 3 - row).is_filled != (letter == '#') { return false }
    }
  }

  true
}

pub fn Screenshot.has_close_up(self, cracks: [Crack]) -> Bool {
  @find((edit picture) => close_up.draw(edit picture, 0, 0, cracks)).size > 0
}

// Returns the words of each mark that points out of the screen at its left or right edge, and the
// mark's height.
pub fn Screenshot.edge_marks(self) -> List<(Text, Int)> {
  var marks = List<(Text, Int)>()
  for row, line in @lines {
    words = words_in(line)
    if words.is_empty() { continue }
    expect line.starts_with("◀") or line.ends_with("▶")
    marks.push((words, row * 2 / @zoom))
  }

  marks
}

// Its place is the cell of its ▲, from the picture's top left.
pub data EggMark { words: Text, column: Int, row: Int }

pub fn Screenshot.egg_marks(self) -> List<EggMark> {
  var marks = List<EggMark>()
  for row, line in @lines.reversed() {
    (before, some(after)) = line.cut_text("▲") else continue
    marks.push(EggMark { words: words_in("▲{after}"), column: before.char_count(), row })
  }

  marks
}

fn words_in(line: Str) -> Text {
  line.replace("▄", "").replace("▀", "").replace("█", "").trim()
}

// Returns whether it shows just what a taller picture does, from this height up.
pub fn Screenshot.is_band_of(self, whole: Screenshot, bottom: Int) -> Bool {
  // A blank pixel takes its color from its cell, so the backdrop isn't compared.
  @pixels_where((x, y) => {
    (here, there) = (@at(x, y), whole.at(x, y + bottom))
    (here.is_filled or there.is_filled) and here.color != there.color
  }).is_empty()
}

// Returns the cells that the close-up takes up, in its corner of an 80 by 24 screen.
pub fn close_up_in(frame: Frame) -> List<Text> {
  lines = frame.text().lines()
  lines[2..9].map(line => line.pad_end(80).char_list()[67..78].map(glyph => "{glyph}").join(""))
}

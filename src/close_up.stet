// Draws the close-up of the egg, with its cracks.
import extra/tui { Frame }
import ./picture { Picture }
import ./shell { Crack }
import ./sprites
import ./surface { Surface, height, sound_shell, width }
import ./viewport { Area }

// On a smaller terminal than this, the close-up would hide the game.
const min_columns = 60
const min_rows = 20

// The top and bottom lines take this many of those rows from the picture.
const rows_of_words = 2

// Takes the picture's frame.
pub fn has_room(frame: Frame) -> Bool {
  frame.columns >= min_columns and frame.rows + rows_of_words >= min_rows
}

// It goes in the top right corner, or else just to the left of the area that has to stay clear.
pub fn draw_in_corner(edit picture: Picture, cracks: [Crack], keep_clear: Area?, has_color: Bool) {
  (right, top) = (picture.width - 3, picture.height - 3)
  corner = Area { left: right + 1 - width, right, bottom: top + 1 - height, top }
  left = if keep_clear is some(area) and area.is_near(corner) {
    area.left - width
  } else {
    corner.left
  }

  if has_color {
    draw(edit picture, left, corner.bottom, cracks)
  } else {
    draw_without_color(edit picture, left, corner.bottom, cracks)
  }
}

pub fn draw(edit picture: Picture, left: Int, bottom: Int, cracks: [Crack]) {
  picture.stamp(left, bottom, sprites.egg_close_up)
  for (x, y) in Surface.of(cracks).cracked { picture.stamp(left + x, bottom + y, ["k"]) }
}

// With no color, a cell that has two colors shows a gap, and a dark pixel is as solid as a light
// one. So this has no shading, and its cracks are holes. A blank border stops what's behind it from
// sharing a cell with the shell, or running into its shape.
fn draw_without_color(edit picture: Picture, left: Int, bottom: Int, cracks: [Crack]) {
  for (x, y) in sound_shell {
    picture.erase(left + x - 1, bottom + y - 1, width: 3, height: 3)
  }

  for (x, y) in Surface.of(cracks).intact { picture.stamp(left + x, bottom + y, ["w"]) }
}

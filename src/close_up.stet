// Draws the close-up of the egg, with its cracks.
import ./picture { Picture }
import ./shell { Crack }
import ./sprites
import ./surface { Surface, sound_shell }

pub fn draw(edit picture: Picture, left: Int, bottom: Int, cracks: [Crack]) {
  picture.stamp(left, bottom, sprites.egg_close_up)
  for (x, y) in Surface.of(cracks).cracked { picture.stamp(left + x, bottom + y, ["k"]) }
}

// With no color, a cell that has two colors shows a gap, and a dark pixel is as solid as a light
// one. So this has no shading, and its cracks are holes. A blank border stops what's behind it from
// sharing a cell with the shell, or running into its shape.
pub fn draw_without_color(edit picture: Picture, left: Int, bottom: Int, cracks: [Crack]) {
  for (x, y) in sound_shell {
    picture.erase(left + x - 1, bottom + y - 1, width: 3, height: 3)
  }

  for (x, y) in Surface.of(cracks).intact { picture.stamp(left + x, bottom + y, ["w"]) }
}

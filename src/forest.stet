// The scenery behind the game. Its layers slide by at different speeds, to give it depth.
import extra/tui { Color }

// These heights are in pixels.
const canopy_height = 39
const undergrowth_height = 3

// The colors are chosen to stay green and teal on a terminal that has only 256.
const leaf: Color = :rgb(14, 100, 40)
const far_leaf: Color = :rgb(4, 74, 42)
const far_trunk: Color = :rgb(10, 48, 56)
const trunk: Color = :rgb(72, 50, 34)

// Returns the height of a ragged edge of leaves, which stays within about 4 of 0.
fn ripple(x: Int) -> Int {
  along = F64(x)
  (2.0 * (along / 7.0).sin() + 1.5 * (along / 2.3).sin()).to_int_clamped(-4, 4)
}

// Takes a column of the screen, how far the screen has scrolled, and a height in the forest.
pub fn color_at(column: Int, scroll: Int, y: Int, is_trunk: Bool) -> Color {
  (near, far) = (column + scroll, column + scroll.floor_div(3))

  // Each trunk has a crown, and on a tall screen there's sky above the crowns.
  crown = canopy_height + ripple(near)
  if crown <= y <= canopy_height + 12 + ripple(near + 50) { return leaf }
  if y <= undergrowth_height + ripple(near * 2) / 2 { return leaf }
  if y > crown { return sky(y) }
  if is_trunk { return trunk }
  if y >= canopy_height - 5 + ripple(far + 20) or y <= 7 + ripple(far + 90) { return far_leaf }
  if far.floor_mod(23) < 2 or far.floor_mod(37) < 3 { return far_trunk }
  sky(y)
}

// It's dusk, and the sky darkens toward the top.
fn sky(y: Int) -> Color {
  depth = y.clamp(0, 60) / 4
  :rgb(2, u8(76 - depth), u8(84 - depth))
}

test "a trunk runs from the undergrowth to the canopy, wherever the screen is" (scroll: i32) {
  expect color_at(0, scroll, 0, is_trunk: true) == leaf
  expect color_at(0, scroll, each(6..35), is_trunk: true) == trunk
  expect color_at(0, scroll, 45, is_trunk: true) == leaf
}

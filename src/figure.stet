// Draws a monkey, and says which pixels it takes up.
import extra/tui { Color }
import ./monkey { Monkey }
import ./motion { meter }
import ./picture { Picture }
import ./relay { Relay }
import ./sprites
import ./viewport { Area, Viewport }

const gold: Color = :rgb(255, 196, 40)

// These are in pixels from the monkey's place, which is at its feet, under the front of its head.
const tail_end = -7
const back_of_head = -4
const raised_hand = 2
const pointer_bottom = 9

// The head sits this far above the legs, whose own height varies.
const torso_height = 3

// Returns where a pointer above the monkey goes. It's just as wide as the head.
pub fn pointer_area(viewport: Viewport, monkey: Monkey) -> Area {
  (x, bottom) = (viewport.x(monkey.x), viewport.y(monkey.feet().y) + pointer_bottom)
  Area { left: x + back_of_head, right: x, bottom, top: bottom + sprites.pointer.size - 1 }
}

// Returns what a monkey takes up, with the room for a pointer above it.
pub fn area(viewport: Viewport, monkey: Monkey) -> Area {
  (x, y) = (viewport.x(monkey.x), viewport.y(monkey.feet().y))
  top = pointer_area(viewport, monkey).top
  Area { left: x + tail_end, right: x + raised_hand, bottom: y, top }
}

pub fn draw(edit picture: Picture, viewport: Viewport, relay: Relay, index: Size, is_gold: Bool) {
  monkey = relay.troop[index]
  (x, y) = (viewport.x(monkey.x), viewport.y(monkey.feet().y))
  fur = if is_gold { some(gold) } else { none }
  looks_back = relay.egg_position().x < monkey.x - meter
  head = if looks_back { sprites.head_left } else { sprites.head_right }
  is_reaching = is_gold or relay.is_holding(index)
  legs = legs_of(monkey)
  hips = y + legs.size
  picture.stamp(x + back_of_head, y, legs, fur)
  picture.stamp(x + tail_end, hips, sprites.body, fur)
  picture.stamp(x + back_of_head, hips + torso_height, head)
  picture.stamp(x, hips, if is_reaching { sprites.arm_raised } else { sprites.arm_lowered }, fur)
}

fn legs_of(monkey: Monkey) -> [Str] {
  if monkey.footing is :airborne(_, _) { return sprites.legs_apart }
  if monkey.is_pressing() { return sprites.legs_crouching }
  if monkey.speed == 0 { return sprites.legs_standing }
  if monkey.x.floor_mod(meter) < meter / 2 { sprites.legs_apart } else { sprites.legs_together }
}

// Draws a run as a picture.
import extra/tui { Color, Frame }
import ./close_up
import ./figure
import ./flight { Flight }
import ./forest
import ./mark { Mark }
import ./monkey { Monkey }
import ./motion { Vector, meter }
import ./picture { Picture }
import ./relay { Plan, Relay }
import ./sprites
import ./viewport { Viewport }

const bark: Color = :rgb(134, 94, 44)
const path_color: Color = :rgb(150, 215, 205)

// A bough's trunk is this many pixels behind the part that's stood on.
const trunk_offset = 7

// At least this many pixels of the bird are in from the left edge, however narrow the screen is.
const bird_face_width = 5

pub fn draw(edit frame: Frame, relay: Relay, camera: Vector, has_color: Bool) {
  plan = relay.plan()
  var viewport = Viewport.new(frame, camera)
  mark = Mark.of(relay, plan, viewport)
  if mark is :pointer(receiver) { viewport.scroll_to(figure.area(viewport, receiver)) }

  var picture = picture_of_run(viewport, relay, plan)
  if close_up.has_room(frame) {
    close_up.draw_in_corner(edit picture, relay.shell.cracks, mark.keeps_clear(viewport), has_color)
  }

  // The mark comes last, so that nothing can cover it.
  mark.draw_pixels(edit picture, viewport)
  picture.paint(edit frame, viewport.zoom)
  mark.draw_words(edit frame, viewport, relay)
}

// Draws the forest and all that's in it, from back to front.
fn picture_of_run(viewport: Viewport, relay: Relay, plan: Plan?) -> Picture {
  var picture = backdrop(viewport, relay.troop)
  for monkey in relay.troop { draw_bough(edit picture, viewport, monkey) }
  if plan is some(shown) {
    draw_path(edit picture, viewport, shown.path)
    draw_troop(edit picture, viewport, relay, highlighted: shown.receiver)
  } else if relay.egg is :flying(flight) {
    // The path stays on the screen, so that the catcher can see where to be.
    draw_path(edit picture, viewport, flight.path())
    draw_troop(edit picture, viewport, relay, highlighted: relay.player)
  } else {
    draw_troop(edit picture, viewport, relay, highlighted: none)
  }

  draw_bird(edit picture, viewport, relay)

  // A receiver behind the holder is just where the bird flies, so it's drawn again in front of her.
  if plan is some(shown) {
    figure.draw(edit picture, viewport, relay, shown.receiver, is_gold: true)
  }

  draw_egg(edit picture, viewport, relay)
  picture
}

fn backdrop(viewport: Viewport, troop: [Monkey]) -> Picture {
  trunks = troop.map(monkey => viewport.x(monkey.bough.root.x) - trunk_offset)
  is_trunk = List.filled_by(viewport.width, x => trunks.any(trunk => trunk - 2 <= x <= trunk))
  Picture.new(
    viewport.width,
    viewport.height,
    (x, y) => forest.color_at(x, viewport.left, y + viewport.bottom, is_trunk[x]),
  )
}

// The bough curves down from its trunk to the monkey's feet, and droops gently past them.
fn draw_bough(edit picture: Picture, viewport: Viewport, monkey: Monkey) {
  bough = monkey.bough
  trunk = viewport.x(bough.root.x) - trunk_offset
  feet = viewport.x(monkey.x) - 2 - trunk
  tip = viewport.x(bough.tip_x()) - trunk
  var previous = viewport.y(bough.root.y) - 1
  for along in 0..=tip {
    sag = if along < feet {
      bough.sag * along * (along + feet) / (2 * feet * feet)
    } else {
      bough.sag + bough.sag * (along - feet) / (2 * tip)
    }

    y = viewport.y(bough.root.y - sag) - 1
    thickness = if along < tip / 3 { 2 } else { 1 }
    for row in (min(y, previous) + 1 - thickness)..=max(y, previous - 1) {
      picture.dot(trunk + along, row, bark)
    }

    previous = y
  }

  picture.stamp(trunk + tip, previous - 1, sprites.leaves)
}

fn draw_path(edit picture: Picture, viewport: Viewport, path: [Flight]) {
  for index, step in path {
    // Counting from the end keeps the dots still as the egg moves along them.
    if (path.size - index) % 5 != 0 { continue }
    picture.dot(viewport.x(step.position.x), viewport.y(step.position.y), path_color)
  }
}

fn draw_troop(edit picture: Picture, viewport: Viewport, relay: Relay, highlighted: Size?) {
  for index in 0..relay.troop.size {
    figure.draw(edit picture, viewport, relay, index, is_gold: highlighted == index)
  }
}

// Beyond two meters her distance is foreshortened, so that she's always looming at the edge.
fn draw_bird(edit picture: Picture, viewport: Viewport, relay: Relay) {
  bird = relay.bird.position
  egg = relay.egg_position()
  gap = relay.bird.gap_to(egg)
  shown_gap = min(gap, 2 * meter + (gap - 2 * meter) / 5)
  wings = if bird.x.floor_mod(400) < 200 { sprites.bird_wings_up } else { sprites.bird_wings_down }
  x = max(viewport.x(egg.x - shown_gap), bird_face_width)
  picture.stamp(x - 15, viewport.y(bird.y) - 3, wings)
}

fn draw_egg(edit picture: Picture, viewport: Viewport, relay: Relay) {
  position = relay.egg_position()
  (x, y) = (viewport.x(position.x), viewport.y(position.y))
  match relay.egg {
    :lost(:dropped, _) => picture.stamp(x - 3, viewport.y(0), sprites.broken_egg)
    :lost(:cracked, _) => picture.stamp(x, y - 2, sprites.broken_egg)
    :held => picture.stamp(x + 1, y - 1, sprites.egg)
    :flying(_) | :lost(:reclaimed, _) =>
      picture.stamp(x - 1, y - sprites.egg_underside, sprites.egg)
  }
}

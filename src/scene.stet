// Draws a run as a picture.
import extra/tui { Color, Frame, Style }
import ./close_up
import ./figure
import ./flight { Flight }
import ./forest
import ./monkey { Monkey }
import ./motion { Vector, meter }
import ./picture { Picture }
import ./relay { Relay }
import ./sprites
import ./surface
import ./viewport { Area, Viewport }

const bark: Color = :rgb(134, 94, 44)
const path_color: Color = :rgb(150, 215, 205)

const edge_mark_style = Style {
  color: :rgb(20, 16, 16),
  background: :rgb(255, 208, 40),
  bold: true,
}

// It isn't gold, so that it can't be taken for a receiver's mark.
const egg_mark_style = Style {
  color: :rgb(255, 255, 255),
  background: :rgb(30, 70, 190),
  bold: true,
}

// A flying egg is drawn from this many pixels below its place.
const egg_underside = 2

// A bough's trunk is this many pixels behind the part that's stood on.
const trunk_offset = 7

// At least this many pixels of the bird are in from the left edge, however narrow the screen is.
const bird_face_width = 5

type Edge = left | right

pub fn draw(edit frame: Frame, relay: Relay, camera: Vector, has_color: Bool) {
  var viewport = Viewport.new(frame, camera)
  plan = relay.plan()
  receiver = plan.map(shown => relay.troop[shown.receiver])
  hidden_by = if receiver is some(monkey) { edge_hiding(viewport, monkey) } else { none }
  pointed_at = if hidden_by is none { receiver } else { none }
  if pointed_at is some(monkey) { viewport.scroll_to(figure.area(viewport, monkey)) }

  var picture = backdrop(viewport, relay.troop)
  for monkey in relay.troop { draw_bough(edit picture, viewport, monkey) }
  if plan is some(shown) {
    draw_path(edit picture, viewport, shown.path)
    draw_troop(edit picture, viewport, relay, highlighted: shown.receiver)
  } else if relay.egg is :flying(flight) {
    // The path stays on the screen, so that the catcher can see where to be.
    draw_path(edit picture, viewport, flight.path())
    draw_troop(edit picture, viewport, relay, highlighted: relay.player)
  } else {
    draw_troop(edit picture, viewport, relay, highlighted: none)
  }

  draw_bird(edit picture, viewport, relay)

  // A receiver behind the holder is just where the bird flies, so it's drawn again in front of her.
  if plan is some(shown) {
    figure.draw(edit picture, viewport, relay, shown.receiver, is_gold: true)
  }

  draw_egg(edit picture, viewport, relay)

  // On a small screen, the close-up would hide the game.
  if viewport.width >= 60 and viewport.height >= 36 {
    keep_clear = pointed_at.map(monkey => figure.area(viewport, monkey))
    draw_close_up(edit picture, relay, keep_clear, has_color)
  }

  // The marks come last, so that nothing can cover them.
  if pointed_at is some(monkey) { draw_pointer(edit picture, viewport, monkey) }
  picture.paint(edit frame, viewport.zoom)
  if receiver is some(monkey) and hidden_by is some(edge) {
    draw_edge_mark(edit frame, viewport, relay, monkey, edge)
  }

  // The picture's height counts a top row that a zoom cuts short, where the egg would still show.
  if relay.egg is :flying(flight)
      and viewport.y(flight.position.y) - egg_underside >= picture.height {
    draw_egg_mark(edit frame, relay, column: viewport.x(flight.position.x) * viewport.zoom)
  }
}

fn backdrop(viewport: Viewport, troop: [Monkey]) -> Picture {
  trunks = troop.map(monkey => viewport.x(monkey.bough.root.x) - trunk_offset)
  is_trunk = List.filled_by(viewport.width, x => trunks.any(trunk => trunk - 2 <= x <= trunk))
  Picture.new(
    viewport.width,
    viewport.height,
    (x, y) => forest.color_at(x, viewport.left, y + viewport.bottom, is_trunk[x]),
  )
}

// The bough curves down from its trunk to the monkey's feet, and droops gently past them.
fn draw_bough(edit picture: Picture, viewport: Viewport, monkey: Monkey) {
  bough = monkey.bough
  trunk = viewport.x(bough.root.x) - trunk_offset
  feet = viewport.x(monkey.x) - 2 - trunk
  tip = viewport.x(bough.tip_x()) - trunk
  var previous = viewport.y(bough.root.y) - 1
  for along in 0..=tip {
    sag = if along < feet {
      bough.sag * along * (along + feet) / (2 * feet * feet)
    } else {
      bough.sag + bough.sag * (along - feet) / (2 * tip)
    }

    y = viewport.y(bough.root.y - sag) - 1
    thickness = if along < tip / 3 { 2 } else { 1 }
    for row in (min(y, previous) + 1 - thickness)..=max(y, previous - 1) {
      picture.dot(trunk + along, row, bark)
    }

    previous = y
  }

  picture.stamp(trunk + tip, previous - 1, sprites.leaves)
}

fn draw_path(edit picture: Picture, viewport: Viewport, path: [Flight]) {
  for index, step in path {
    // Counting from the end keeps the dots still as the egg moves along them.
    if (path.size - index) % 5 != 0 { continue }
    picture.dot(viewport.x(step.position.x), viewport.y(step.position.y), path_color)
  }
}

fn draw_troop(edit picture: Picture, viewport: Viewport, relay: Relay, highlighted: Size?) {
  for index in 0..relay.troop.size {
    figure.draw(edit picture, viewport, relay, index, is_gold: highlighted == index)
  }
}

// It goes in the top right corner, or else just to the left of the area that has to stay clear.
fn draw_close_up(edit picture: Picture, relay: Relay, keep_clear: Area?, has_color: Bool) {
  (right, top) = (picture.width - 3, picture.height - 3)
  corner = Area { left: right + 1 - surface.width, right, bottom: top + 1 - surface.height, top }
  left = if keep_clear is some(area) and area.is_near(corner) {
    area.left - surface.width
  } else {
    corner.left
  }

  if has_color {
    close_up.draw(edit picture, left, corner.bottom, relay.shell.cracks)
  } else {
    close_up.draw_without_color(edit picture, left, corner.bottom, relay.shell.cracks)
  }
}

// Returns none for a monkey who's in view, which takes its whole head, as the pointer is that wide.
fn edge_hiding(viewport: Viewport, monkey: Monkey) -> Edge? {
  pointer = figure.pointer_area(viewport, monkey)
  if pointer.left < viewport.uncut.left { return :left }
  if pointer.right > viewport.uncut.right { :right } else { none }
}

// With no color, whatever touched the pointer would run into its shape, so it has a blank border.
fn draw_pointer(edit picture: Picture, viewport: Viewport, receiver: Monkey) {
  Area { left, right, bottom, top } = figure.pointer_area(viewport, receiver)
  picture.erase(left - 1, bottom - 1, width: right - left + 3, height: top - bottom + 3)
  picture.stamp(left, bottom, sprites.pointer)
}

// The mark lies on the bottom row, where it's above nobody. On a short screen another monkey may
// stand there, and then it takes the top row.
fn draw_edge_mark(
  edit frame: Frame,
  viewport: Viewport,
  relay: Relay,
  receiver: Monkey,
  edge: Edge,
) {
  meters = (receiver.x - relay.troop[relay.player].x).abs() / meter
  words = if edge is :left { "◀ {meters} m " } else { " {meters} m ▶" }
  size = words.char_count()
  (column, left) = if edge is :left {
    (0, 0)
  } else {
    (frame.columns - size, viewport.uncut.right + 1 - size)
  }

  // This takes in the row itself, and the three pixels of bough that are under a monkey's feet.
  corner = Area { left, right: left + size - 1, bottom: 0, top: 4 }
  is_taken =
    relay.troop.any(other => other != receiver and figure.area(viewport, other).is_near(corner))
  frame.put(column, if is_taken { 0 } else { frame.rows - 1 }, words, edge_mark_style)
}

// The ▲ goes in this column, and a blank at each end keeps the mark apart from the picture.
fn draw_egg_mark(edit frame: Frame, relay: Relay, column: Int) {
  meters = max(relay.egg_position().y - relay.troop[relay.player].hands().y, 0) / meter
  frame.put(column - 1, 0, " ▲ {meters} m ", egg_mark_style)
}

// Beyond two meters her distance is foreshortened, so that she's always looming at the edge.
fn draw_bird(edit picture: Picture, viewport: Viewport, relay: Relay) {
  bird = relay.bird.position
  egg = relay.egg_position()
  gap = relay.bird.gap_to(egg)
  shown_gap = min(gap, 2 * meter + (gap - 2 * meter) / 5)
  wings = if bird.x.floor_mod(400) < 200 { sprites.bird_wings_up } else { sprites.bird_wings_down }
  x = max(viewport.x(egg.x - shown_gap), bird_face_width)
  picture.stamp(x - 15, viewport.y(bird.y) - 3, wings)
}

fn draw_egg(edit picture: Picture, viewport: Viewport, relay: Relay) {
  position = relay.egg_position()
  (x, y) = (viewport.x(position.x), viewport.y(position.y))
  match relay.egg {
    :lost(:dropped, _) => picture.stamp(x - 3, viewport.y(0), sprites.broken_egg)
    :lost(:cracked, _) => picture.stamp(x, y - 2, sprites.broken_egg)
    :held => picture.stamp(x + 1, y - 1, sprites.egg)
    :flying(_) | :lost(:reclaimed, _) => picture.stamp(x - 1, y - egg_underside, sprites.egg)
  }
}

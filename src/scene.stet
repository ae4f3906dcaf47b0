// Draws a run as a picture.
import extra/tui { Color, Frame, Style }
import ./close_up
import ./flight { Flight }
import ./forest
import ./monkey { Monkey }
import ./motion { Vector, meter }
import ./picture { Picture }
import ./relay { Relay }
import ./sprites
import ./surface

const pixel = 250  // in millimeters

// The game is framed for this many pixels. A terminal with room for twice as many zooms in.
const usual_width = 80
const usual_height = 44

const bark: Color = :rgb(134, 94, 44)
const gold: Color = :rgb(255, 196, 40)
const path_color: Color = :rgb(150, 215, 205)

const edge_mark_style = Style {
  color: :rgb(20, 16, 16),
  background: :rgb(255, 208, 40),
  bold: true,
}

// It isn't gold, so that it can't be taken for a receiver's mark.
const egg_mark_style = Style {
  color: :rgb(255, 255, 255),
  background: :rgb(30, 70, 190),
  bold: true,
}

// A flying egg is drawn from this many pixels below its place.
const egg_underside = 2

// A bough's trunk is this many pixels behind the part that's stood on.
const trunk_offset = 7

// At least this many pixels of the bird are in from the left edge, however narrow the screen is.
const bird_face_width = 5

// A rectangle of the picture's pixels, which includes its edges.
data Area { left: Int, right: Int, bottom: Int, top: Int }

// Areas are near unless there are two pixels between them.
fn Area.is_near(self, other: Area) -> Bool {
  @left - 2 <= other.right
    and other.left <= @right + 2
    and @bottom - 2 <= other.top
    and other.bottom <= @top + 2
}

type Edge = left | right

// The part of the forest that's on the screen, in pixels. It leaves out any that a zoom cuts short.
data Window { left: Int, bottom: Int, width: Size, height: Size }

fn Window.x(self, x: Int) -> Int { x.floor_div(pixel) - @left }
fn Window.y(self, y: Int) -> Int { y.floor_div(pixel) - @bottom }

// Returns what a monkey takes up, with the room for a pointer above it.
fn Window.area_of(self, monkey: Monkey) -> Area {
  (x, y) = (@x(monkey.x), @y(monkey.feet().y))
  Area { left: x - 7, right: x + 2, bottom: y, top: y + 11 }
}

// Returns none for a monkey who's in view, which takes its whole head, as the pointer is that wide.
fn Window.edge_hiding(self, monkey: Monkey) -> Edge? {
  x = @x(monkey.x)
  if x - 4 < 0 { :left } else if x >= @width { :right } else { none }
}

// Scrolls up or down as little as it can, to show all of a monkey and the room for its pointer.
fn Window.scroll_to(edit self, monkey: Monkey) {
  area = @area_of(monkey)
  @bottom += if area.bottom < 0 { area.bottom } else { max(area.top + 1 - @height, 0) }
}

pub fn draw(edit frame: Frame, relay: Relay, camera: Vector, has_color: Bool) {
  zoom = max(min(frame.columns / usual_width, frame.rows * 2 / usual_height), 1)
  (width, height) = (frame.columns.ceil_div(zoom), (frame.rows * 2).ceil_div(zoom))
  var window = Window {
    left: camera.x.floor_div(pixel) - min(width / 3, usual_width / 2),
    // A screen that's too short for the whole forest keeps the player's bough in view.
    bottom: (camera.y / pixel - height / 3).clamp(0, max(usual_height - height, 0)),
    width: frame.columns / zoom,
    height: frame.rows * 2 / zoom,
  }

  plan = relay.plan()
  receiver = plan.map(shown => relay.troop[shown.receiver])
  hidden_by = if receiver is some(monkey) { window.edge_hiding(monkey) } else { none }
  pointed_at = if hidden_by is none { receiver } else { none }
  if pointed_at is some(monkey) { window.scroll_to(monkey) }

  var picture = backdrop(width, height, window, relay.troop)
  for monkey in relay.troop { draw_bough(edit picture, window, monkey) }
  if plan is some(shown) {
    draw_path(edit picture, window, shown.path)
    draw_troop(edit picture, window, relay, highlighted: shown.receiver)
  } else if relay.egg is :flying(flight) {
    // The path stays on the screen, so that the catcher can see where to be.
    draw_path(edit picture, window, flight.path())
    draw_troop(edit picture, window, relay, highlighted: relay.player)
  } else {
    draw_troop(edit picture, window, relay, highlighted: none)
  }

  draw_bird(edit picture, window, relay)

  // A receiver behind the holder is just where the bird flies, so it's drawn again in front of her.
  if plan is some(shown) {
    draw_monkey(edit picture, window, relay, shown.receiver, is_gold: true)
  }

  draw_egg(edit picture, window, relay)

  // On a small screen, the close-up would hide the game.
  if width >= 60 and height >= 36 {
    keep_clear = pointed_at.map(monkey => window.area_of(monkey))
    draw_close_up(edit picture, relay, keep_clear, has_color)
  }

  // The marks come last, so that nothing can cover them.
  if pointed_at is some(monkey) { draw_pointer(edit picture, window, monkey) }
  picture.paint(edit frame, zoom)
  if receiver is some(monkey) and hidden_by is some(edge) {
    draw_edge_mark(edit frame, window, relay, monkey, edge)
  }

  // The picture's height counts a top row that a zoom cuts short, where the egg would still show.
  if relay.egg is :flying(flight)
      and window.y(flight.position.y) - egg_underside >= picture.height {
    draw_egg_mark(edit frame, relay, column: window.x(flight.position.x) * zoom)
  }
}

fn backdrop(width: Size, height: Size, window: Window, troop: [Monkey]) -> Picture {
  trunks = troop.map(monkey => window.x(monkey.bough.root.x) - trunk_offset)
  is_trunk = List.filled_by(width, x => trunks.any(trunk => trunk - 2 <= x <= trunk))
  Picture.new(
    width,
    height,
    (x, y) => forest.color_at(x, window.left, y + window.bottom, is_trunk[x]),
  )
}

// The bough curves down from its trunk to the monkey's feet, and droops gently past them.
fn draw_bough(edit picture: Picture, window: Window, monkey: Monkey) {
  bough = monkey.bough
  trunk = window.x(bough.root.x) - trunk_offset
  feet = window.x(monkey.x) - 2 - trunk
  tip = window.x(bough.tip_x()) - trunk
  var previous = window.y(bough.root.y) - 1
  for along in 0..=tip {
    sag = if along < feet {
      bough.sag * along * (along + feet) / (2 * feet * feet)
    } else {
      bough.sag + bough.sag * (along - feet) / (2 * tip)
    }

    y = window.y(bough.root.y - sag) - 1
    thickness = if along < tip / 3 { 2 } else { 1 }
    for row in (min(y, previous) + 1 - thickness)..=max(y, previous - 1) {
      picture.dot(trunk + along, row, bark)
    }

    previous = y
  }

  picture.stamp(trunk + tip, previous - 1, sprites.leaves)
}

fn draw_path(edit picture: Picture, window: Window, path: [Flight]) {
  for index, step in path {
    // Counting from the end keeps the dots still as the egg moves along them.
    if (path.size - index) % 5 != 0 { continue }
    picture.dot(window.x(step.position.x), window.y(step.position.y), path_color)
  }
}

fn draw_troop(edit picture: Picture, window: Window, relay: Relay, highlighted: Size?) {
  for index in 0..relay.troop.size {
    draw_monkey(edit picture, window, relay, index, is_gold: highlighted == index)
  }
}

fn draw_monkey(edit picture: Picture, window: Window, relay: Relay, index: Size, is_gold: Bool) {
  monkey = relay.troop[index]
  (x, y) = (window.x(monkey.x), window.y(monkey.feet().y))
  fur = if is_gold { some(gold) } else { none }
  looks_back = relay.egg_position().x < monkey.x - meter
  is_reaching = is_gold or relay.is_holding(index)
  legs = legs_of(monkey)
  hips = y + legs.size
  picture.stamp(x - 4, y, legs, fur)
  picture.stamp(x - 7, hips, sprites.body, fur)
  picture.stamp(x - 4, hips + 3, if looks_back { sprites.head_left } else { sprites.head_right })
  picture.stamp(x, hips, if is_reaching { sprites.arm_raised } else { sprites.arm_lowered }, fur)
}

// It goes in the top right corner, or else just to the left of the area that has to stay clear.
fn draw_close_up(edit picture: Picture, relay: Relay, keep_clear: Area?, has_color: Bool) {
  (right, top) = (picture.width - 3, picture.height - 3)
  corner = Area { left: right + 1 - surface.width, right, bottom: top + 1 - surface.height, top }
  left = if keep_clear is some(area) and area.is_near(corner) {
    area.left - surface.width
  } else {
    corner.left
  }

  if has_color {
    close_up.draw(edit picture, left, corner.bottom, relay.shell.cracks)
  } else {
    close_up.draw_without_color(edit picture, left, corner.bottom, relay.shell.cracks)
  }
}

// With no color, whatever touched the pointer would run into its shape, so it has a blank border.
fn draw_pointer(edit picture: Picture, window: Window, receiver: Monkey) {
  (x, y) = (window.x(receiver.x) - 4, window.y(receiver.feet().y) + 9)
  picture.erase(x - 1, y - 1, width: 7, height: 5)
  picture.stamp(x, y, sprites.pointer)
}

// The mark lies on the bottom row, where it's above nobody. On a short screen another monkey may
// stand there, and then it takes the top row.
fn draw_edge_mark(edit frame: Frame, window: Window, relay: Relay, receiver: Monkey, edge: Edge) {
  meters = (receiver.x - relay.troop[relay.player].x).abs() / meter
  words = if edge is :left { "◀ {meters} m " } else { " {meters} m ▶" }
  size = words.char_count()
  (column, left) = if edge is :left { (0, 0) } else { (frame.columns - size, window.width - size) }

  // This takes in the row itself, and the three pixels of bough that are under a monkey's feet.
  corner = Area { left, right: left + size - 1, bottom: 0, top: 4 }
  is_taken = relay.troop.any(other => other != receiver and window.area_of(other).is_near(corner))
  frame.put(column, if is_taken { 0 } else { frame.rows - 1 }, words, edge_mark_style)
}

// The ▲ goes in this column, and a blank at each end keeps the mark apart from the picture.
fn draw_egg_mark(edit frame: Frame, relay: Relay, column: Int) {
  meters = max(relay.egg_position().y - relay.troop[relay.player].hands().y, 0) / meter
  frame.put(column - 1, 0, " ▲ {meters} m ", egg_mark_style)
}

fn legs_of(monkey: Monkey) -> [Str] {
  if monkey.footing is :airborne(_, _) { return sprites.legs_apart }
  if monkey.is_pressing() { return sprites.legs_crouching }
  if monkey.speed == 0 { return sprites.legs_standing }
  if monkey.x.floor_mod(meter) < meter / 2 { sprites.legs_apart } else { sprites.legs_together }
}

// Beyond two meters her distance is foreshortened, so that she's always looming at the edge.
fn draw_bird(edit picture: Picture, window: Window, relay: Relay) {
  bird = relay.bird.position
  egg = relay.egg_position()
  gap = relay.bird.gap_to(egg)
  shown_gap = min(gap, 2 * meter + (gap - 2 * meter) / 5)
  wings = if bird.x.floor_mod(400) < 200 { sprites.bird_wings_up } else { sprites.bird_wings_down }
  x = max(window.x(egg.x - shown_gap), bird_face_width)
  picture.stamp(x - 15, window.y(bird.y) - 3, wings)
}

fn draw_egg(edit picture: Picture, window: Window, relay: Relay) {
  position = relay.egg_position()
  (x, y) = (window.x(position.x), window.y(position.y))
  match relay.egg {
    :lost(:dropped, _) => picture.stamp(x - 3, window.y(0), sprites.broken_egg)
    :lost(:cracked, _) => picture.stamp(x, y - 2, sprites.broken_egg)
    :held => picture.stamp(x + 1, y - 1, sprites.egg)
    :flying(_) | :lost(:reclaimed, _) => picture.stamp(x - 1, y - egg_underside, sprites.egg)
  }
}

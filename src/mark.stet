// What points out the receiver before a throw, or an egg that has flown out of sight.
import extra/tui { Frame, Style }
import ./figure
import ./monkey { Monkey }
import ./motion { meter }
import ./picture { Picture }
import ./relay { Plan, Relay }
import ./sprites
import ./viewport { Area, Viewport }

const edge_mark_style = Style {
  color: :rgb(20, 16, 16),
  background: :rgb(255, 208, 40),
  bold: true,
}

// It isn't gold, so that it can't be taken for a receiver's mark.
const egg_mark_style = Style {
  color: :rgb(255, 255, 255),
  background: :rgb(30, 70, 190),
  bold: true,
}

pub type Edge = left | right

// A receiver is only marked while the egg is held, so a screen never needs two of these.
pub type Mark = unmarked | pointer(receiver: Monkey) | at_edge(Edge, receiver: Monkey) | egg_above

pub fn Mark.of(relay: Relay, plan: Plan?, viewport: Viewport) -> Mark {
  if plan is some(shown) {
    receiver = relay.troop[shown.receiver]
    edge = edge_hiding(viewport, receiver) else return :pointer(receiver)
    return :at_edge(edge, receiver)
  }

  // The height counts a top row that a zoom cuts short, where the egg would still show.
  :flying(flight) = relay.egg else return :unmarked
  is_above = viewport.y(flight.position.y) - sprites.egg_underside >= viewport.height
  if is_above { :egg_above } else { :unmarked }
}

// Returns none for a monkey who's in view, which takes its whole head, as the pointer is that wide.
fn edge_hiding(viewport: Viewport, monkey: Monkey) -> Edge? {
  pointer = figure.pointer_area(viewport, monkey)
  if pointer.left < viewport.uncut.left { return :left }
  if pointer.right > viewport.uncut.right { :right } else { none }
}

// Returns the part of the picture that the close-up has to stay out of.
pub fn Mark.keeps_clear(self, viewport: Viewport) -> Area? {
  if self is :pointer(receiver) { figure.area(viewport, receiver) } else { none }
}

// The pointer is part of the picture, and the other marks are written over it once it's painted.
pub fn Mark.draw_pixels(self, edit picture: Picture, viewport: Viewport) {
  if self is :pointer(receiver) { draw_pointer(edit picture, viewport, receiver) }
}

pub fn Mark.draw_words(self, edit frame: Frame, viewport: Viewport, relay: Relay) {
  match self {
    :at_edge(edge, receiver) => draw_edge_mark(edit frame, viewport, relay, receiver, edge)
    :egg_above => draw_egg_mark(edit frame, viewport, relay)
    :unmarked | :pointer(_) => {}
  }
}

// With no color, whatever touched the pointer would run into its shape, so it has a blank border.
fn draw_pointer(edit picture: Picture, viewport: Viewport, receiver: Monkey) {
  Area { left, right, bottom, top } = figure.pointer_area(viewport, receiver)
  picture.erase(left - 1, bottom - 1, width: right - left + 3, height: top - bottom + 3)
  picture.stamp(left, bottom, sprites.pointer)
}

// The mark lies on the bottom row, where it's above nobody. On a short screen another monkey may
// stand there, and then it takes the top row.
fn draw_edge_mark(
  edit frame: Frame,
  viewport: Viewport,
  relay: Relay,
  receiver: Monkey,
  edge: Edge,
) {
  meters = (receiver.x - relay.troop[relay.player].x).abs() / meter
  words = if edge is :left { "◀ {meters} m " } else { " {meters} m ▶" }
  size = words.char_count()
  (column, left) = if edge is :left {
    (0, 0)
  } else {
    (frame.columns - size, viewport.uncut.right + 1 - size)
  }

  // This takes in the row itself, and the three pixels of bough that are under a monkey's feet.
  corner = Area { left, right: left + size - 1, bottom: 0, top: 4 }
  is_taken =
    relay.troop.any(other => other != receiver and figure.area(viewport, other).is_near(corner))
  frame.put(column, if is_taken { 0 } else { frame.rows - 1 }, words, edge_mark_style)
}

// The ▲ goes in the egg's column, and a blank at each end keeps the mark apart from the picture.
fn draw_egg_mark(edit frame: Frame, viewport: Viewport, relay: Relay) {
  column = viewport.x(relay.egg_position().x) * viewport.zoom
  meters = max(relay.egg_position().y - relay.troop[relay.player].hands().y, 0) / meter
  frame.put(column - 1, 0, " ▲ {meters} m ", egg_mark_style)
}

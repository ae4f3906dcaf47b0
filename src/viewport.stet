// The part of the forest that's on the screen, and which pixel of the picture shows each place.
import extra/tui { Frame }
import ./motion { Vector }

const pixel = 250  // in millimeters

// The game is framed for this many pixels. A terminal with room for twice as many zooms in.
const usual_width = 80
const usual_height = 44

// A rectangle of the picture's pixels, which includes its edges.
pub data Area { left: Int, right: Int, bottom: Int, top: Int }

// Areas are near unless there are two pixels between them.
pub fn Area.is_near(self, other: Area) -> Bool {
  @left - 2 <= other.right
    and other.left <= @right + 2
    and @bottom - 2 <= other.top
    and other.bottom <= @top + 2
}

pub type Viewport {
  // How many columns wide each pixel is.
  pub readonly zoom: Size,
  // Where the picture lies in the forest, in pixels.
  pub readonly left: Int,
  pub readonly bottom: Int,
  pub readonly width: Size,
  pub readonly height: Size,
  // A zoom can cut short the pixels along the top and right edges. This leaves those out.
  pub readonly uncut: Area,
}

pub fn Viewport.new(frame: Frame, camera: Vector) -> Viewport {
  (columns, half_rows) = (frame.columns, frame.rows * 2)
  zoom = max(min(columns / usual_width, half_rows / usual_height), 1)
  (width, height) = (columns.ceil_div(zoom), half_rows.ceil_div(zoom))
  Viewport {
    zoom,
    left: camera.x.floor_div(pixel) - min(width / 3, usual_width / 2),
    // A screen that's too short for the whole forest keeps the player's bough in view.
    bottom: (camera.y / pixel - height / 3).clamp(0, max(usual_height - height, 0)),
    width,
    height,
    uncut: Area { left: 0, right: columns / zoom - 1, bottom: 0, top: half_rows / zoom - 1 },
  }
}

pub fn Viewport.x(self, x: Int) -> Int { x.floor_div(pixel) - @left }
pub fn Viewport.y(self, y: Int) -> Int { y.floor_div(pixel) - @bottom }

// Scrolls up or down as little as it can, to show all of an area.
pub fn Viewport.scroll_to(edit self, area: Area) {
  @bottom += if area.bottom < 0 { area.bottom } else { max(area.top - @uncut.top, 0) }
}

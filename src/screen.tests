// Plays the game through its view, in a Session that has no terminal.
import extra/term_ui as ui
import extra/tui { Frame }
import ./app { App }
import ./flight { Direction }
import ./players { aim_at }
import ./screenshot { Screenshot }
import ./view { show }

pub const up = "\x1b[A"
pub const down = "\x1b[B"
pub const left = "\x1b[D"
pub const right = "\x1b[C"

pub type Screen { pub app: App, session: ui.Session, columns: Int }

pub fn Screen.new(size: (Int, Int) = (80, 24), seed: Int = 1) -> Screen {
  var screen = Screen { app: App.new(seed), session: ui.Session.new(size), columns: size.0 }
  _ = screen.render()
  screen
}

// A frame always has colors, but a terminal with no color shows only its text.
pub fn Screen.render(edit self, has_color: Bool = true) -> Frame {
  @session.render((edit provider) => with ui.View = edit provider { show(edit @app, has_color) })
}

pub fn Screen.press(edit self, keys: Str) {
  @session.send_keys(keys)
  _ = @render()
}

// Has the keys arrive when a tick is due, before its picture is drawn.
pub fn Screen.press_with_tick(edit self, keys: Str) {
  @session.advance(@session.next_timeout() else panic("time is stopped"))
  @press(keys)
}

pub fn Screen.wait(edit self, time: Duration) {
  for _ in 0..time.ms() / 10 {
    @session.advance(10ms)
    _ = @render()
  }
}

pub fn Screen.shows(edit self, text: Str) -> Bool { @render().text().contains(text) }

pub fn Screen.bottom_line(edit self, has_color: Bool = true) -> Text {
  frame = @render(has_color)
  frame.text().lines()[frame.rows - 1]
}

// Returns the pixel, from the left of the picture, that shows this place along the forest.
pub fn Screen.pixel_x(self, shot: Screenshot, x: Int) -> Int {
  left_edge = @app.camera.x.floor_div(250) - min(@columns.ceil_div(shot.zoom) / 3, 40)
  x.floor_div(250) - left_edge
}

pub type Columns = Int where 40 <= it <= 250
pub type Rows = Int where 12 <= it <= 72
type Lead = Int where 0 <= it <= 5500
type Rest = Int where 0 <= it <= 20

// The catcher runs under the egg, presses `last_key` as it arrives, and holds it for `rest` ticks.
pub data Pass { is_long: Bool, lead: Lead, last_key: Direction, rest: Rest }
pub type Passes = List<Pass> where it.size <= 4

// A pass that loses the egg is taken back, so the egg is always held afterward.
pub fn Screen.play(edit self, pass: Pass) {
  var app = copy @app
  aim_at(edit app.relay, places: if pass.is_long { 2 } else { 1 }, pass.lead, forward: 18)
  app.relay.throw()
  while app.relay.egg is :flying(flight) {
    catcher = app.relay.troop[app.relay.player]
    if flight.position.distance(catcher.hands()) < 1000 {
      app.relay.steer(pass.last_key)
    } else if flight.position.x >= catcher.x - 1000 {
      app.relay.steer(:right)
    }

    app.tick()
  }

  for _ in 0..pass.rest { app.tick() }
  if app.relay.egg is :held { @app = app }
}

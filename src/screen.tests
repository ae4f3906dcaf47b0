// Plays the game through its view, in a Session that has no terminal.
import extra/term_ui as ui
import extra/tui { Color, Frame }
import ./app { App }
import ./arrow { Arrow }
import ./flight { Flight }
import ./players { aim_at }
import ./screenshot { Screenshot }
import ./view { show }

pub const up = "\x1b[A"
pub const down = "\x1b[B"
pub const left = "\x1b[D"
pub const right = "\x1b[C"

pub fn key_for(arrow: Arrow) -> Str { [left, right, up, down][Int(arrow)] }

pub type Screen {
  pub app: App,
  pub readonly has_color: Bool,
  session: ui.Session,
  columns: Int,
  // These are about the latest `throw`: the egg at each tick, and the keys to press on the way.
  path: List<Flight> = [],
  keys: List<(Int, Text)> = [],
}

pub fn Screen.new(size: (Int, Int) = (80, 24), seed: Int = 1, has_color: Bool = true) -> Screen {
  var screen = Screen {
    app: App.new(seed),
    has_color,
    session: ui.Session.new(size),
    columns: size.0,
  }

  _ = screen.render()
  screen
}

// Most examples start on seed 7, at 80 by 24 in color or at 40 by 12 without.
pub fn seed_7(has_color: Bool = true) -> Screen {
  Screen(if has_color { (80, 24) } else { (40, 12) }, seed: 7, has_color)
}

pub fn Screen.render(edit self) -> Frame { @render_in(@has_color) }

// A frame always has colors, but a terminal with no color shows only its text.
pub fn Screen.render_without_color(edit self) -> Frame { @render_in(has_color: false) }

fn Screen.render_in(edit self, has_color: Bool) -> Frame {
  @session.render((edit provider) => with ui.View = edit provider { show(edit @app, has_color) })
}

pub fn Screen.press(edit self, keys: Str) {
  @session.send_keys(keys)
  _ = @render()
}

// Has the keys arrive when a tick is due, before its picture is drawn.
pub fn Screen.press_with_tick(edit self, keys: Str) {
  @session.advance(@session.next_timeout() else panic("time is stopped"))
  @press(keys)
}

// Lets time pass on the view's own clock, which slow motion and a pause hold back.
pub fn Screen.wait(edit self, time: Duration) {
  for _ in 0..time.ms() / 10 {
    @session.advance(10ms)
    _ = @render()
  }
}

// Presses Space. Each of the keys is then pressed at its tick of the flight, as `tick`, `fly_to` or
// `land` comes to it.
pub fn Screen.throw(edit self, keys: [(Int, Str)] = []) {
  @press(" ")
  :flying(flight) = @app.relay.egg else panic("there was no egg to throw")
  @path = flight.path()
  @keys = keys.map(((tick, key)) => (tick, "{key}"))
  @press_due_keys()
}

// Returns how many ticks the egg has flown, going by where it is, or none if it isn't flying.
pub fn Screen.flight_tick(self) -> Int? {
  :flying(flight) = @app.relay.egg else return none
  @path.find(flight) else panic("the egg wasn't thrown by `throw`")
}

fn Screen.press_due_keys(edit self) {
  for (tick, key) in copy @keys {
    if @flight_tick() == tick { @press(key) }
  }
}

// Lets ticks pass without drawing them.
pub fn Screen.tick(edit self, ticks: Int = 1) {
  for _ in 0..ticks {
    @app.tick()
    @press_due_keys()
  }
}

// Lets the egg fly until this tick, or until just before its flight ends. Returns the tick reached.
pub fn Screen.fly_to(edit self, last: Int) -> Int {
  loop {
    tick = @flight_tick() else panic("the egg isn't flying")
    var next = copy @app.relay
    next.tick()
    if tick >= last or next.egg is not :flying(_) { return tick }
    @tick()
  }
}

// Lets the flight end, and returns the damage and the meters scored so far, or none for a drop.
pub fn Screen.land(edit self) -> (Int, Int)? {
  while @app.relay.egg is :flying(_) { @tick() }
  relay = @app.relay
  if relay.egg is :lost(:dropped, _) { none } else { (relay.shell.damage, relay.distance / 1000) }
}

pub fn Screen.shows(edit self, text: Str) -> Bool { @render().text().contains(text) }

pub fn Screen.color_of(edit self, words: Str) -> Color? {
  runs = @render().runs().flat_map(row => row)
  runs.first_where(run => run.text.contains(words))?.style.color
}

pub fn Screen.top_line(edit self) -> Text { @render().text().lines()[0] }

pub fn Screen.bottom_line(edit self) -> Text {
  frame = @render()
  frame.text().lines()[frame.rows - 1]
}

// Lets the egg fly until this tick, and returns the words after the speed gap.
pub fn Screen.cues_at(edit self, tick: Int) -> Text {
  expect @fly_to(tick) == tick
  @bottom_line().words().list()[4..].join(" ")
}

// Returns the pixel, from the left of the picture, that shows this place along the forest.
pub fn Screen.pixel_x(self, shot: Screenshot, x: Int) -> Int {
  left_edge = @app.camera.x.floor_div(250) - min(@columns.ceil_div(shot.zoom) / 3, 40)
  x.floor_div(250) - left_edge
}

pub type Columns = Int where 40 <= it <= 250
pub type Rows = Int where 12 <= it <= 72
type Lead = Int where 0 <= it <= 5500
type Rest = Int where 0 <= it <= 20

// The catcher runs under the egg, presses `last_key` as it arrives, and holds it for `rest` ticks.
pub data Pass { is_long: Bool, lead: Lead, last_key: Arrow, rest: Rest }
pub type Passes = List<Pass> where it.size <= 4

// A pass that loses the egg is taken back, so the egg is always held afterward.
pub fn Screen.play(edit self, pass: Pass) {
  var app = copy @app
  aim_at(edit app.relay, places: if pass.is_long { 2 } else { 1 }, pass.lead, forward: 18)
  app.relay.throw()
  while app.relay.egg is :flying(flight) {
    catcher = app.relay.troop[app.relay.player]
    if flight.position.distance(catcher.hands()) < 1000 {
      app.relay.steer(pass.last_key)
    } else if flight.position.x >= catcher.x - 1000 {
      app.relay.steer(:right)
    }

    app.tick()
  }

  for _ in 0..pass.rest { app.tick() }
  if app.relay.egg is :held { @app = app }
}

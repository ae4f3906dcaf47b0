// A Session runs the view with no terminal.
import extra/tui { Frame }
import ./flight { Aim }
import ./players { aim_at }

const up = "\x1b[A"
const left = "\x1b[D"
const right = "\x1b[C"

type Screen { app: App, session: ui.Session }

fn Screen.new(size: (Int, Int) = (80, 24)) -> Screen {
  var screen = Screen { app: App.new(1), session: ui.Session.new(size) }
  _ = screen.render()
  screen
}

fn Screen.render(edit self) -> Frame {
  @session.render((edit provider) => with ui.View = edit provider { show(edit @app) })
}

fn Screen.press(edit self, keys: Str) {
  @session.send_keys(keys)
  _ = @render()
}

fn Screen.wait(edit self, time: Duration) {
  for _ in 0..time.ms() / 10 {
    @session.advance(10ms)
    _ = @render()
  }
}

fn Screen.shows(edit self, text: Str) -> Bool { @render().text().contains(text) }

// Returns the columns in which the highlight's gold fur is drawn.
fn Screen.gold_columns(edit self) -> List<Int> {
  var columns = List<Int>()
  for row in @render().runs() {
    var column = 0
    for run in row {
      if run.style.color == :rgb(255, 196, 40) { columns.push(column) }
      column += run.text.char_count()
    }
  }

  columns
}

test "arrows aim before a throw, and move the catcher after it" {
  var screen = Screen()
  screen.press(up)
  expect screen.app.relay.aim == Aim { forward: 16, upward: 15 }
  screen.press(" {right}")
  screen.wait(300ms)
  expect screen.app.relay.player == 1 and screen.app.relay.troop[1].speed == 4000
}

test "the highlight is on whoever a throw would make the player" {
  var screen = Screen()
  screen.press(right.repeat(each(0, 8)))
  columns = screen.gold_columns()
  screen.press(" ")
  relay = screen.app.relay
  hands = 80 / 3 + relay.troop[relay.player].x / 250
  expect relay.player == if relay.aim.forward == 16 { 1 } else { 2 }
  expect columns.size > 0 and columns.all(column => hands - 7 <= column <= hands + 2)
}

test "r starts again in a new forest" {
  var screen = Screen()
  screen.press(" r")
  expect screen.app.relay.is_holding(0) and screen.app.relay.troop != App.new(1).relay.troop
}

test "it draws on a terminal of any size" {
  var screen = Screen(each((1, 1), (3, 2), (20, 6), (81, 25), (161, 47), (500, 20), (30, 200)))
  screen.press(" ")
  screen.wait(100ms)
  expect screen.app.relay.egg is :flying(_)
}

test "a clumsy catch is reported, and the best score outlasts the run" {
  var screen = Screen()
  aim_at(edit screen.app.relay, places: 1, lead: 0, forward: 16)
  screen.press(" ")
  expect screen.shows("Speed gap")
  screen.wait(3s)
  damage = screen.app.relay.shell.damage
  expect screen.shows("Carried 6 m   Damage {damage}/100") and screen.shows("Crack! +{damage}.")

  screen.press("{left.repeat(12)} ")
  screen.wait(6s)
  expect screen.shows("Splat") and screen.shows("1 crack: +{damage} at 6m")

  screen.press("r")
  expect screen.shows("Carried 0 m   Damage 0/100") and screen.shows("Best 6 m")
}

test "a pause stops time and the controls, until it's ended" {
  var screen = Screen()
  screen.press(" p")
  before = screen.app.relay
  screen.press("{right}{up} ")
  screen.wait(2s)
  expect screen.shows("Paused")
  expect screen.app.relay.egg == before.egg and screen.app.relay.troop == before.troop
  expect screen.app.relay.bird == before.bird

  screen.press("P")
  screen.wait(100ms)
  expect not screen.shows("Paused") and screen.app.relay.egg != before.egg
}

test "time runs at half speed as the egg nears the catcher" {
  var screen = Screen()
  screen.press(" ")
  screen.wait(510ms)
  expect screen.app.relay.egg_position().x / 133 == 15  // It moves 133 mm in a tick.

  screen.wait(700ms)
  near = screen.app.relay.egg_position().x
  screen.wait(400ms)
  expect (screen.app.relay.egg_position().x - near) / 133 == 6
}

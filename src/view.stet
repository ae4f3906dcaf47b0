// What the screen shows, and what each key does.
import extra/term_ui as ui
import extra/tui { Key }
import ./app { App }
import ./arrow { Arrow }
import ./bottom_line
import ./help
import ./scene
import ./summary
import ./top_line

table key_of(arrow: Arrow) -> Key {
  :left  => :left
  :right => :right
  :up    => :up
  :down  => :down
}

// This runs again after every key or timer, so the state changes only inside a handler. The
// coach's saved search is the exception, and it never changes what's shown.
pub fn show(edit app: App, has_color: Bool) {
  if not app.is_paused { play(edit app) }
  if is_letter_pressed('p', 'P') { app.is_paused = not app.is_paused }
  if is_letter_pressed('c', 'C') { app.coach.is_on = not app.coach.is_on }
  if is_letter_pressed('r', 'R') { app.restart() }
  if is_letter_pressed('q', 'Q') { ui.quit() }

  top_line.show(app.relay, app.best)
  ui.canvas((edit frame) => scene.draw(edit frame, app.relay, app.camera, has_color))
  bottom_line.show(app.relay, app.coach.advice(app.relay), app.verdict())
  if app.relay.egg is :lost(loss, _) { summary.show(app.relay, loss, app.best) }
  if app.is_paused { help.show() }
}

fn play(edit app: App) {
  if ui.every("tick", app.time_per_tick()) { app.tick() }
  for arrow in Arrow.all {
    if ui.is_pressed(key_of(arrow)) { app.steer(arrow) }
  }

  if ui.is_pressed(:char(' ')) { app.throw() }
}

fn is_letter_pressed(small: Char, capital: Char) -> Bool {
  ui.is_pressed(:char(small)) or ui.is_pressed(:char(capital))
}

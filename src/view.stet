// What the screen shows, and what each key does.
import extra/term_ui as ui
import extra/tui { Key }
import ./app { App }
import ./flight { Direction }
import ./motion { ticks_per_second }
import ./scene
import ./status

table arrow_for(direction: Direction) -> Key {
  :left  => :left
  :right => :right
  :up    => :up
  :down  => :down
}

// This runs again after every key or timer, so the state changes only inside a handler.
pub fn show(edit app: App) {
  if ui.every("tick", 1s / ticks_per_second) { app.tick() }
  for direction in Direction.all {
    if ui.is_pressed(arrow_for(direction)) { app.relay.steer(direction) }
  }

  if ui.is_pressed(:char(' ')) { app.relay.throw() }
  if ui.is_pressed(:char('r')) { app.restart() }
  if ui.is_pressed(:char('q')) { ui.quit() }

  status.score_line(app.relay, app.best)
  ui.canvas((edit frame) => scene.draw(edit frame, app.relay, app.camera))
  status.advice_line(app.relay)
  if app.relay.egg is :lost(loss, _) { status.summary(app.relay, loss) }
}

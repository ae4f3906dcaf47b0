import ./flight { Direction }
import ./rehearsal { Game }
import ./relay { send_fast_bird }
import ./screen { Screen, down, left, right, up }

// Seed 7, at 80 by 24 in color and at 40 by 12 without.
type Player { screen: Screen, has_color: Bool }

fn Player.new(has_color: Bool) -> Player {
  Player { screen: Screen(if has_color { (80, 24) } else { (40, 12) }, seed: 7), has_color }
}

fn Player.line(edit self) -> Text { @screen.bottom_line(@has_color) }

fn Player.press(edit self, keys: Str) { @screen.press(keys) }

test "the first screen has a forecast, and says how to get help" {
  var player = Player(each(true, false))
  expect player.line()
    == if player.has_color {
      " Costs up to 2.  Arrows aim, Space throws.  P is for help."
    } else {
      " Costs up to 2.  P is for help."
    }
}

test "the forecast follows my aim, whether or not the receiver is in view" {
  (keys, words) = each(
    (right.repeat(2) + down.repeat(5), "Costs up to 6."),
    (down.repeat(6), "Costs up to 18."),
    (up.repeat(4), "Costs up to 6."),
    (up.repeat(5), "No safe catch."),
    (up.repeat(14), "Costs up to 14."),
  )

  var player = Player(each(true, false))
  player.press(keys)
  expect player.line().starts_with(" {words} ") and player.line().contains("P is for help")
}

test "the forecast follows the bird, though nothing else has moved" {
  var player = Player(true)
  send_fast_bird(edit player.screen.app.relay, gap: 1000)
  expect player.line().starts_with(" No safe catch. ")
}

type Nudges = List<Direction?> where it.size <= 12

test "the forecast is never out of date, as boughs bounce and I aim" (game: Game, nudges: Nudges) {
  var screen = game.screen()
  for nudge in nudges {
    match nudge {
      some(direction) => screen.press([left, right, up, down][Int(direction)])
      none => screen.app.tick()
    }

    rehearsal = Rehearsal.of(screen.app.relay) else return
    expect screen.bottom_line().contains(match best_way(rehearsal)?.price {
      none => " No safe catch. "
      some(0) => " Free catch. "
      some(price) => " up to {price}. "
    })
  }
}

test "C hides and shows the coach, even in a pause, and R keeps my choice" {
  var player = Player(each(true, false))
  coached = player.line()
  uncoached = if player.has_color {
    " Aim just over the gold monkey.  Arrows aim, Space throws.  P is for help."
  } else {
    " Arrows aim, Space throws, P is for help"
  }

  player.press("c")
  expect player.line() == uncoached
  player.press("pCp")
  expect player.line() == coached
  player.press("cr")
  expect player.line() == uncoached
  player.press("cr")
  expect player.line() != uncoached and player.screen.app.coach.is_on
}

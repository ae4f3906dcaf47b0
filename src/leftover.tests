// Plays hasty throws through the view, with the keys that a player would press.
import ./coach { Player, key_for }
import ./flight { Aim, Direction }
import ./monkey { Monkey }
import ./screen { Screen, down, left, right, up }

fn Player.catcher(self) -> Monkey { @screen.app.relay.troop[@screen.app.relay.player] }

fn Player.hesitate(edit self, ticks: Int) {
  for _ in 0..ticks { @screen.app.tick() }
}

// Presses the keys that make seed 7's first aim a free catch.
fn Player.run_and_dip(edit self) {
  @press_at(38, right)
  @press_at(57, down)
}

test "leftovers don't move the catcher, the aim or a cue, and the catch is still free" {
  var player = Player(each(true, false))
  player.press("{left}{right} ")
  for tick in [0, 7, 14] {
    _ = player.cues_at(tick)
    before = player.screen.render().text()
    player.press(right)
    expect player.screen.render().text() == before
    expect player.catcher().pace is :still and player.screen.app.relay.aim == Aim {}
  }

  expect player.cues_at(14) == "→ •••••• ↓ ••••••"
  player.run_and_dip()
  expect player.cues_at(57) == "→ good ↓ good" and player.finish() == (0, 9)
}

test "from tick 15 the arrow works as usual" {
  var player = Player(true)
  player.press("{left}{right} ")
  player.press_at(15, right)
  expect player.catcher().pace is :right and player.cues_at(15).starts_with("→ early")
  player.run_and_dip()
  expect player.finish() == (39, 11)
}

test "a throw is hasty 10 ticks after the last aiming press, and not 11" {
  (ticks, ending) = each((10, (0, 9)), (11, (38, 11)))
  var player = Player(true)
  player.press(left + right)
  player.hesitate(ticks)
  player.press(" ")
  player.press_at(3, right)
  player.run_and_dip()
  expect player.finish() == ending
}

test "another arrow works at once, and doesn't end the 15 ticks" {
  var player = Player(true)
  player.press("{down}{up} ")
  player.press_at(3, each(up + down, down + up))
  expect player.catcher().is_pressing() and player.catcher().footing is :perched
  expect player.cues_at(3).ends_with("↓ early")
  player.press_at(5, up)
  expect player.catcher().footing is :perched
}

test "a leftover dip doesn't spoil a catch that's made standing still" {
  var player = Player(true)
  player.press("{down.repeat(6)} ")
  player.press_at(14, down)
  expect not player.catcher().is_pressing() and player.finish() == (18, 6)
}

test "a press at the aim's limit is an aiming press too" {
  has_last_tap = each(true, false)
  var player = Player(true)
  player.press(up.repeat(14))
  player.hesitate(30)
  if has_last_tap { player.press(up) }
  player.press(" ")
  player.press_at(2, up)
  expect (player.catcher().footing is :perched) == has_last_tap
}

test "a pause before the throw has no ticks, and no aiming presses" {
  var player = Player(true)
  player.press("{left}{right}p")
  player.screen.wait(2s)
  player.press("{up}p ")
  player.press_at(3, right)
  player.run_and_dip()
  expect player.finish() == (0, 9)
}

test "neither a pause in the flight nor another Space changes the 15 ticks" {
  (tick, pace) = each((14, "still"), (15, "right"))
  var player = Player(true)
  player.press("{left}{right} ")
  player.press_at(7, " p")
  player.screen.wait(2s)
  player.press("p")
  player.press_at(tick, right)
  expect player.catcher().pace.name == pace
}

// Carries the egg near enough to the third monkey for a hasty throw that's caught before tick 15.
fn Player.pass_quickly(edit self) {
  @press(" ")
  @press_at(36, right)
  @press_at(55, down)
  _ = @finish()
  @hesitate(30)
  @press("{right.repeat(12)}{down.repeat(8)} ")
  _ = @cues_at(13)
  expect @screen.app.relay.is_holding(2)
  _ = @finish()
}

test "if the egg is caught before tick 15, the arrow aims again at once" {
  var player = Player(true)
  player.pass_quickly()
  player.press(down)
  expect player.screen.app.relay.aim == Aim { forward: 28, upward: 5 }
}

test "each catch starts with no aiming press" {
  var player = Player(true)
  player.pass_quickly()
  player.press(" {down}")
  expect player.screen.app.relay.egg is :flying(_) and player.catcher().is_pressing()
}

test "a new run starts with no aiming press" {
  var player = Player(true)
  player.press("{up}r ")
  player.press_at(2, up)
  expect player.catcher().footing is :airborne(_, _)
}

test "a leftover that arrives just as tick 15 is due counts at tick 15" {
  var player = Player(true)
  player.press("{left}{right} ")
  _ = player.cues_at(14)
  player.screen.press_with_tick(right)
  expect player.catcher().pace is :right
}

test "the coach plans around an arrow that a hasty throw would ignore" {
  (ticks, forecast, cues) =
    each((10, " Costs up to 4.", "→ •••••• ↓ ••••••"), (11, " Costs up to 3.", "→ •••••• ↓ NOW"))

  var player = Player(true)
  player.press("{left}{left}{up}{down}")
  player.hesitate(ticks)
  expect player.line().starts_with(forecast)
  player.press(" ")
  expect player.cues_at(11) == cues
}

test "a hasty forecast doesn't offer a price that's only safe while an arrow is ignored" {
  var player = Player(each(true, false))
  player.press(down.repeat(10) + right.repeat(7))
  for _ in 0..=11 {
    expect player.line().starts_with(" Costs up to 20.")
    player.hesitate(1)
  }
}

test "a hasty throw at that price has its cues, and can still be a free catch" {
  var player = Player(true)
  player.press("{down.repeat(10)}{right.repeat(7)} ")
  var obedient = copy player
  for tick in 19..=25 {
    expect (player.cues_at(tick) == "→ NOW ↓ NOW") == (20 <= tick <= 24)
  }

  obedient.press_at(22, right + down)
  expect obedient.finish() is some((0, _))
}

test "a hasty forecast may be worse, and gets better 11 ticks after the last tap" {
  (seed, keys, hasty, settled) =
    each((4, right.repeat(5) + down.repeat(3) + left + right, 17, 15), (7, right.repeat(6), 9, 8))

  var screen = Screen(seed: seed)
  screen.press(keys)
  for _ in 0..=10 {
    expect screen.bottom_line().starts_with(" Costs up to {hasty}.")
    screen.app.tick()
  }

  expect screen.bottom_line().starts_with(" Costs up to {settled}.")
}

// The slow model follows the ticket's own words. It keeps each aiming press, with its tick.
type Model { now: Int = 0, aiming_presses: List<(Direction, Int)> = [], thrown_at: Int? = none }

fn Model.is_leftover(self, arrow: Direction) -> Bool {
  thrown_at = @thrown_at else return false
  (last_arrow, pressed_at) = @aiming_presses.last() else return false
  thrown_at - pressed_at <= 10 and 0 <= @now - thrown_at <= 14 and arrow == last_arrow
}

// One screen gets every key. The other gets no leftovers, and must never look or play differently.
type Twins { all_keys: Screen, no_leftovers: Screen, model: Model = Model {} }

fn Twins.press(edit self, keys: Str) {
  @all_keys.press(keys)
  @no_leftovers.press(keys)
}

fn Twins.steer(edit self, arrow: Direction) {
  if @model.is_leftover(arrow) { return @all_keys.press(key_for(arrow)) }
  before = @all_keys.app.relay
  var aim = copy before.aim, troop = copy before.troop
  if before.egg is :held {
    aim.nudge(arrow)
    @model.aiming_presses.push((arrow, @model.now))
  }

  if before.egg is :flying(_) { troop[before.player].steer(arrow) }
  @press(key_for(arrow))
  expect @all_keys.app.relay.aim == aim and @all_keys.app.relay.troop == troop
}

fn Twins.throw(edit self) {
  if @all_keys.app.relay.egg is :held { @model.thrown_at = @model.now }
  @press(" ")
}

fn Twins.tick(edit self) {
  @all_keys.app.tick()
  @no_leftovers.app.tick()
  @model.now += 1
  if @model.thrown_at is not none and @all_keys.app.relay.egg is not :flying(_) {
    @model = Model {}
  }
}

type Ticks = Int where 1 <= it <= 16
type Move = arrow(Direction) | throw | wait(Ticks) | pause(Direction) | land | restart
type Moves = List<Move> where it.size <= 3
type Hesitation = Int where 9 <= it <= 12

// A round may aim with its arrow, and then taps it on every tick from 0 to 15 of the flight, so
// that it meets both limits. Its other moves may be anything.
data Round { arrow: Direction, is_aimed: Bool, hesitation: Hesitation?, others: [Moves; 3] }

fn Round.moves(self) -> List<Move> {
  var moves = copy @others[0]
  if @is_aimed { moves.push(:arrow(@arrow)) }
  if @hesitation is some(ticks) { moves.push(:wait(ticks)) }
  moves.push(:throw)
  moves.extend(@others[1])
  for _ in 0..=15 { moves.extend([:arrow(@arrow), :wait(1)]) }
  moves + @others[2] + [:land]
}

fn Twins.make(edit self, move: Move) {
  match move {
    :arrow(arrow) => @steer(arrow)
    :throw => @throw()
    :wait(ticks) => for _ in 0..ticks { @tick() }
    :pause(arrow) => @press("p{key_for(arrow)}p")
    :land => while @all_keys.app.relay.egg is :flying(_) { @tick() }
    :restart => {
      @press("r")
      @model = Model {}
    }
  }
}

test "in any game, a leftover changes nothing and any other arrow works at once" (
  seed: Int,
  rounds: [Round; 3],
) {
  set_time_limit(120s)
  var twins = Twins { all_keys: Screen((40, 12), seed), no_leftovers: Screen((40, 12), seed) }

  // This aim is often caught standing still, so that a run gets past its first throw.
  for _ in 0..4 { twins.steer(:down) }
  for move in rounds.flat_map(round => round.moves()) {
    twins.make(move)
    (run, twin) = (twins.all_keys.app.relay, twins.no_leftovers.app.relay)
    expect (run.egg, run.aim, run.troop, run.shell) == (twin.egg, twin.aim, twin.troop, twin.shell)
    expect twins.all_keys.render().text() == twins.no_leftovers.render().text()
  }
}

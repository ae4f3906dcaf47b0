// Which presses are leftovers, and that they change nothing. Hasty forecasts are in coach.tests.
import ./arrow { Arrow }
import ./flight { Aim }
import ./monkey { Monkey }
import ./screen { Screen, down, key_for, left, right, seed_7, up }

fn Screen.catcher(self) -> Monkey { @app.relay.troop[@app.relay.player] }

fn Screen.catcher_at(edit self, tick: Int) -> Monkey {
  expect @fly_to(tick) == tick
  @catcher()
}

// These make seed 7's first aim a free catch.
const run_and_dip: List<(Int, Str)> = [(38, right), (57, down)]

test "leftovers don't move the catcher, the aim or a cue, and the catch is still free" {
  var screen = seed_7(has_color: each(true, false))
  screen.press(left + right)
  screen.throw(run_and_dip)
  for tick in [0, 7, 14] {
    expect screen.fly_to(tick) == tick
    before = screen.render().text()
    screen.press(right)
    expect screen.render().text() == before
    expect screen.catcher().pace is :still and screen.app.relay.aim == Aim {}
  }

  expect screen.cues_at(14) == "→ •••••• ↓ ••••••"
  expect screen.cues_at(57) == "→ good ↓ good" and screen.land() == (0, 9)
}

test "from tick 15 the arrow works as usual" {
  var screen = seed_7()
  screen.press(left + right)
  screen.throw([(15, right)] + run_and_dip)
  expect screen.catcher_at(15).pace is :right and screen.cues_at(15).starts_with("→ early")
  expect screen.land() == (39, 11)
}

test "a throw is hasty 10 ticks after the last aiming press, and not 11" {
  (ticks, ending) = each((10, (0, 9)), (11, (38, 11)))
  var screen = seed_7()
  screen.press(left + right)
  screen.tick(ticks)
  screen.throw([(3, right)] + run_and_dip)
  expect screen.land() == ending
}

test "another arrow works at once, and doesn't end the 15 ticks" {
  var screen = seed_7()
  screen.press(down + up)
  screen.throw([(3, each(up + down, down + up)), (5, up)])
  expect screen.catcher_at(3).is_pressing() and screen.catcher().footing is :perched
  expect screen.cues_at(3).ends_with("↓ early")
  expect screen.catcher_at(5).footing is :perched
}

test "a leftover dip doesn't spoil a catch that's made standing still" {
  var screen = seed_7()
  screen.press(down.repeat(6))
  screen.throw([(14, down)])
  expect not screen.catcher_at(14).is_pressing() and screen.land() == (18, 6)
}

test "a press at the aim's limit is an aiming press too" {
  has_last_tap = each(true, false)
  var screen = seed_7()
  screen.press(up.repeat(14))
  screen.tick(30)
  if has_last_tap { screen.press(up) }
  screen.throw([(2, up)])
  expect (screen.catcher_at(2).footing is :perched) == has_last_tap
}

test "a pause before the throw has no ticks, and no aiming presses" {
  var screen = seed_7()
  screen.press("{left}{right}p")
  screen.wait(2s)
  screen.press("{up}p")
  screen.throw([(3, right)] + run_and_dip)
  expect screen.land() == (0, 9)
}

test "neither a pause in the flight nor another Space changes the 15 ticks" {
  (tick, pace) = each((14, "still"), (15, "right"))
  var screen = seed_7()
  screen.press(left + right)
  screen.throw([(7, " p"), (tick, right)])
  screen.tick(7)
  screen.wait(2s)
  screen.press("p")
  expect screen.catcher_at(tick).pace.name == pace
}

// Carries the egg near enough to the third monkey for a hasty throw that's caught before tick 15.
fn Screen.pass_quickly(edit self) {
  @throw([(36, right), (55, down)])
  _ = @land()
  @tick(30)
  @press(right.repeat(12) + down.repeat(8))
  @throw()
  @tick(13)
  expect @app.relay.is_holding(2)
}

test "if the egg is caught before tick 15, the arrow aims again at once" {
  var screen = seed_7()
  screen.pass_quickly()
  screen.press(down)
  expect screen.app.relay.aim == Aim { forward: 28, upward: 5 }
}

test "each catch starts with no aiming press" {
  var screen = seed_7()
  screen.pass_quickly()
  screen.press(" {down}")
  expect screen.app.relay.egg is :flying(_) and screen.catcher().is_pressing()
}

test "a new run starts with no aiming press" {
  var screen = seed_7()
  screen.press("{up}r")
  screen.throw([(2, up)])
  expect screen.catcher_at(2).footing is :airborne(_, _)
}

test "a leftover that arrives just as tick 15 is due counts at tick 15" {
  var screen = seed_7()
  screen.press(left + right)
  screen.throw()
  expect screen.fly_to(14) == 14
  screen.press_with_tick(right)
  expect screen.catcher().pace is :right
}

// The slow model follows the words of the rule in NOTES.md. It keeps each aiming press, with its
// tick.
type Model { now: Int = 0, aiming_presses: List<(Arrow, Int)> = [], thrown_at: Int? = none }

fn Model.is_leftover(self, arrow: Arrow) -> Bool {
  thrown_at = @thrown_at else return false
  (last_arrow, pressed_at) = @aiming_presses.last() else return false
  thrown_at - pressed_at <= 10 and 0 <= @now - thrown_at <= 14 and arrow == last_arrow
}

// One screen gets every key. The other gets no leftovers, and must never look or play differently.
type Twins { all_keys: Screen, no_leftovers: Screen, model: Model = Model {} }

fn Twins.press(edit self, keys: Str) {
  @all_keys.press(keys)
  @no_leftovers.press(keys)
}

fn Twins.steer(edit self, arrow: Arrow) {
  if @model.is_leftover(arrow) { return @all_keys.press(key_for(arrow)) }
  before = @all_keys.app.relay
  var aim = copy before.aim, troop = copy before.troop
  if before.egg is :held {
    aim.nudge(arrow)
    @model.aiming_presses.push((arrow, @model.now))
  }

  if before.egg is :flying(_) { troop[before.player].steer(arrow) }
  @press(key_for(arrow))
  expect @all_keys.app.relay.aim == aim and @all_keys.app.relay.troop == troop
}

fn Twins.throw(edit self) {
  if @all_keys.app.relay.egg is :held { @model.thrown_at = @model.now }
  @press(" ")
}

fn Twins.tick(edit self) {
  @all_keys.tick()
  @no_leftovers.tick()
  @model.now += 1
  if @model.thrown_at is not none and @all_keys.app.relay.egg is not :flying(_) {
    @model = Model {}
  }
}

type Ticks = Int where 1 <= it <= 16
type Move = arrow(Arrow) | throw | wait(Ticks) | pause(Arrow) | land | restart
type Moves = List<Move> where it.size <= 3
type Hesitation = Int where 9 <= it <= 12

// A round may aim with its arrow, and then taps it on every tick from 0 to 15 of the flight, so
// that it meets both limits. Its other moves may be anything.
data Round { arrow: Arrow, is_aimed: Bool, hesitation: Hesitation?, others: [Moves; 3] }

fn Round.moves(self) -> List<Move> {
  var moves = copy @others[0]
  if @is_aimed { moves.push(:arrow(@arrow)) }
  if @hesitation is some(ticks) { moves.push(:wait(ticks)) }
  moves.push(:throw)
  moves.extend(@others[1])
  for _ in 0..=15 { moves.extend([:arrow(@arrow), :wait(1)]) }
  moves + @others[2] + [:land]
}

fn Twins.make(edit self, move: Move) {
  match move {
    :arrow(arrow) => @steer(arrow)
    :throw => @throw()
    :wait(ticks) => for _ in 0..ticks { @tick() }
    :pause(arrow) => @press("p{key_for(arrow)}p")
    :land => while @all_keys.app.relay.egg is :flying(_) { @tick() }
    :restart => {
      @press("r")
      @model = Model {}
    }
  }
}

test "in any game, a leftover changes nothing and any other arrow works at once" (
  seed: Int,
  rounds: [Round; 3],
) {
  set_time_limit(120s)
  var twins = Twins { all_keys: Screen((40, 12), seed), no_leftovers: Screen((40, 12), seed) }

  // This aim is often caught standing still, so that a run gets past its first throw.
  for _ in 0..4 { twins.steer(:down) }
  for move in rounds.flat_map(round => round.moves()) {
    twins.make(move)
    (run, twin) = (twins.all_keys.app.relay, twins.no_leftovers.app.relay)
    expect (run.egg, run.aim, run.troop, run.shell) == (twin.egg, twin.aim, twin.troop, twin.shell)
    expect twins.all_keys.render().text() == twins.no_leftovers.render().text()
  }
}

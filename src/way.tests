import ./arrow { Arrow }
import ./flight { Aim }
import ./games { Game }
import ./players { pumped_leap, set_aim }
import ./relay { Relay, send_fast_bird, set_hasty_arrow }

fn first_throw(aim: Aim, hasty_arrow: Arrow? = none) -> Rehearsal {
  var relay = Relay.new(7)
  set_aim(edit relay, aim)
  set_hasty_arrow(edit relay, hasty_arrow)
  Rehearsal.of(relay) else panic("the egg is held")
}

fn from(opens: Int) -> Window { Window { opens } }

test "the best ways for some of seed 7's first throws" {
  expect best_way(first_throw(Aim {})) == Way { run: from(36), dip: from(55), price: 2 }
  expect best_way(first_throw(Aim { upward: 8 })) == Way { price: 18 }
  expect best_way(first_throw(Aim { upward: 18 }))?.price == 6
  expect best_way(first_throw(Aim { upward: 19 })) is none
  expect best_way(first_throw(Aim { upward: 28 }))
    == Way { run: from(105), dip: from(105), price: 14 }
}

test "a cheaper way loses to a safe one" {
  rehearsal = first_throw(Aim { forward: 18, upward: 9 })
  expect best_way(rehearsal) == Way { run: from(32), price: 6 }
  expect rehearsal.play(Presses { run: each(31..=35) }) is some(caught) and caught.damage <= 4
  expect rehearsal.play(Presses { run: 26 }) is none
}

// The slow model follows the rules' own words. It plays every pair of ticks and tries every way.
// Its outcomes are by the tick of → and then of ↓. No way has a key at 0, so that stands for none.
type Model { outcomes: List<List<Outcome?>> }

fn Model.new(rehearsal: Rehearsal) -> Model {
  ticks = List.filled_by(rehearsal.path.size + 10, at => if at == 0 { none } else { some(at) })
  Model { outcomes: ticks.map(run => ticks.map(dip => rehearsal.play(Presses { run, dip }))) }
}

fn span(window: Window?, outside: Int) -> (Int, Int) {
  if window is some(open) { (open.opens - outside, open.opens + 4 + outside) } else { (0, 0) }
}

fn Model.price_if_safe(self, run: Window?, dip: Window?) -> Size? {
  var price: Size = 0
  for outside in [0, 5] {
    (runs, dips) = (span(run, outside), span(dip, outside))
    for run_at in runs.0..=runs.1 {
      for dip_at in dips.0..=dips.1 {
        caught = try @outcomes[run_at][dip_at]
        if outside > 0 { continue }
        if max(run_at, dip_at) >= caught.ticks { return none }
        price = max(price, caught.damage)
      }
    }
  }

  price
}

fn slow_best_way(rehearsal: Rehearsal) -> Way? {
  var windows = List<Window>()
  for opens in reverse 10..rehearsal.path.size { windows.push(Window { opens }) }

  var in_order: List<(Window?, Window?)> = [(none, none)]
  for run in windows { in_order.push((run, none)) }
  for dip in windows { in_order.push((none, dip)) }
  for run in windows {
    for dip in windows { in_order.push((run, dip)) }
  }

  (model, with_every_arrow) = (Model(rehearsal), Model(rehearsal.without_haste()))
  var best: Way? = none
  for (run, dip) in in_order {
    price = model.price_if_safe(run, dip) else continue
    if with_every_arrow.price_if_safe(run, dip) is none { continue }
    if best is some(earlier) and earlier.price <= price { continue }
    best = Way { run, dip, price }
  }

  best
}

test "the search picks the same way as trying them all" (game: Game) {
  set_time_limit(120s)
  rehearsal = Rehearsal.of(game.screen().app.relay) else panic("the egg is held")
  expect best_way(rehearsal) == slow_best_way(rehearsal)
}

// Generated games might miss a kind of way, so this sweep checks that it has met all four.
test "the search agrees with trying them all, whichever keys are best" {
  set_time_limit(120s)
  var kinds = Set<(Bool, Bool)>()
  for forward in 12..=28 by 2 {
    for upward in 0..=16 by 2 {
      rehearsal = first_throw(Aim { forward, upward })
      best = best_way(rehearsal)
      expect best == slow_best_way(rehearsal)
      if best is some(way) { kinds.add((way.run is none, way.dip is none)) }
    }
  }

  expect kinds.size == 4
}

test "a hasty throw's way is the best of them all, and never has a window on a leftover" {
  set_time_limit(120s)
  arrow = each(Arrow.right, :down)
  var changed_ways = 0
  for forward in 18..=28 by 2 {
    for upward in -2..=14 by 2 {
      aim = Aim { forward, upward }
      rehearsal = first_throw(aim, arrow)
      best = best_way(rehearsal)
      expect best == slow_best_way(rehearsal)
      if best != best_way(first_throw(aim)) { changed_ways += 1 }
      way = best else continue
      window = (if arrow is :right { way.run } else { way.dip }) else continue
      expect window.opens >= 15
    }
  }

  expect changed_ways > 0
}

test "the search agrees with trying them all, for a flight of over nine seconds" {
  set_time_limit(120s)
  var relay = pumped_leap()
  set_aim(edit relay, Aim { forward: 10, upward: 28 })
  rehearsal = Rehearsal.of(relay) else panic("the egg is held")
  best = best_way(rehearsal)
  expect rehearsal.path.size > 270 and best is not none and best == slow_best_way(rehearsal)
}

test "a bird who's close behind leaves only dearer ways, and then none" {
  var relay = Relay.new(7), prices = List<Size?>()
  for gap in 1000..=4000 by 100 {
    send_fast_bird(edit relay, gap)
    rehearsal = Rehearsal.of(relay) else panic("the egg is held")
    expect best_way(rehearsal) == slow_best_way(rehearsal)
    prices.push_unique(best_way(rehearsal)?.price)
  }

  expect prices.size > 2 and prices[0] is none and prices[prices.size - 1] == 2
}

import ./players { pass_and_rest }

test "a shorter run leaves the best score alone, and a longer one beats it" {
  var app = App.new(1)
  for _ in 0..2 { pass_and_rest(edit app) }
  record = app.relay.distance
  app.restart()
  pass_and_rest(edit app)
  expect 0 < app.relay.distance < record and app.best == record

  for _ in 0..2 { pass_and_rest(edit app) }
  expect app.relay.distance > record and app.best == app.relay.distance
}

test "each restart grows a forest that I haven't seen, whatever the seed" {
  var app = App.new(each(1, -2, Int.max_value())), seen = List<Int>()
  for _ in 0..4 {
    fifth_tree = app.relay.troop[4].x
    expect not seen.has(fifth_tree)
    seen.push(fifth_tree)
    app.restart()
  }
}

test "the camera comes to rest on the holder's bough" (seed: Int) {
  var app = App.new(seed)
  pass_and_rest(edit app)
  holder = app.relay.troop[1]
  expect app.relay.is_holding(1)
  expect app.camera.distance(Vector { x: holder.x, y: holder.bough.root.y }) < 20
}

test "time runs at half speed just while the egg is within 2.5 m of the catcher's hands" {
  var app = App.new(1), slow_ticks = 0
  expect app.time_per_tick() == 1s / 30
  app.relay.throw()
  while app.relay.egg is :flying(flight) {
    is_near = flight.position.distance(app.relay.troop[1].hands()) <= 2500
    expect app.time_per_tick() == 1s / 30 * if is_near { 2 } else { 1 }
    if is_near { slow_ticks += 1 }
    app.tick()
  }

  expect slow_ticks > 10 and app.time_per_tick() == 1s / 30
}

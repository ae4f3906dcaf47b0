test "a catch is free up to 2 m/s, and then costs a point for each 0.15 m/s" {
  expect [0, 2000, 2001, 2150, 2151, 5000].map(speed => catch_damage(speed)) == [0, 0, 1, 1, 2, 20]
}

test "only clumsy catches leave cracks" {
  var shell = Shell.new()
  shell.absorb_catch(5000, distance: 7)
  shell.absorb_catch(900, distance: 15)
  shell.absorb_catch(2300, distance: 22)
  expect shell.cracks == [Crack { distance: 7, damage: 20 }, Crack { distance: 22, damage: 2 }]
  expect shell.damage == 22
}

test "the egg breaks at 100 damage, and not before" {
  var shell = Shell.new()
  shell.absorb_catch(16_850, distance: 0)
  expect shell.damage == 99 and not shell.is_broken()
  shell.absorb_catch(2001, distance: 0)
  expect shell.damage == 100 and shell.is_broken()
}

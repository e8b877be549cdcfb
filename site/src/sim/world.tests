import ../helpers/playing { ada, bao, greta, gretas_start, hugo, hugos_start, run_for, run_until }

test "a group of any size starts outside, with different names and room to breathe" {
  size = each(1..=33)
  var world = World(size, size)
  world.tick()
  expect world.floor.headcount().outside == size and world.people.size == size
  expect Set.of(world.people.map(person => person.profile.name)).size == size
  expect world.people.all(person => person.body.squash() < 0.01)
}

test "the people whom the tests name are in the group that the page starts with" {
  people = World(21, 1).people
  expect [greta, ada, bao, hugo].map(who => people[who].profile.name)
    == ["Greta", "Ada", "Bao", "Hugo"]
  expect people[greta].position().distance_to(gretas_start) < 0.1
  expect people[hugo].position().distance_to(hugos_start) < 0.1
}

test "left alone, the group pushes the door round, gets in, and is led back out" {
  size = each(1, 9, 21, 33)
  var world = World(size, each(1, 2, 3))
  expect run_until(edit world, 5, now => now.flywheel.spin < -0.1)
  expect run_until(edit world, 120, now => now.floor.headcount().inside == size)
  expect run_until(edit world, 120, now => now.floor.headcount().outside == size)
}

test "nobody gets past a braked door, however long they lean on it" {
  var world = World(21, 1)
  world.flywheel.toggle_brake()
  run_for(edit world, 20)
  expect world.floor.door.angle == 45 * plan.degree
  expect world.floor.headcount().inside == 0 and world.floor.headcount().compartments[2] > 2
}

test "a hard fling carries on through the thick of the crowd" {
  var world = World(21, each(1, 2, 3))
  run_for(edit world, 6)
  for _ in 0..2 { world.flywheel.fling(:counterclockwise) }
  run_for(edit world, 2)
  expect world.flywheel.rpm() > 12.0
}

test "nobody dares a door at full speed" {
  var world = World(21, 1)
  for _ in 0..10 * plan.ticks_per_second {
    world.flywheel.fling(:clockwise)
    world.tick()
    expect world.floor.headcount().outside == 21
  }
}

test "someone who has lost a companion rides round again, and in the end they're all reunited" {
  var world = World(21, each(1, 2, 3))
  expect run_until(edit world, 90, now => {
    now.pairs.any(two => two.bond is :parted(seeker, _) and now.people[seeker].extra_laps() > 0)
  })

  expect world.tally.extra_laps > 0
  expect world.tally.lost_grips - world.tally.reunions
    == world.pairs.count(two => two.bond is not :holding)
  expect run_until(edit world, 90, now => now.pairs.all(two => two.bond is :holding))
}

test "the guide gets to where she's sent before she counts heads and moves on" {
  var world = World(21, 1)
  for _ in 0..each(0, 20, 100) { world.tick() }
  corner = Vector { x: -400.0, y: -215.0 }
  world.send_guide_to(corner)
  expect run_until(
    edit world,
    6,
    now => now.people[cast.guide].position().distance_to(corner) < 25.0,
  )
  run_for(edit world, 2)
  expect world.tour.meeting_point == corner
}

test "wherever the guide is sent, even the largest group can gather there" {
  var world = World(33, 4)
  world.send_guide_to(Vector { x: each(1.0, 5000.0), y: each(0.0, -5000.0) })
  expect run_until(edit world, 120, now => now.floor.headcount().inside == 33)
  expect run_until(edit world, 60, now => now.tour.side() == :outside)
}

test "within a second, the brake stops a crowded door dead, and a hand gets it down to a creep" {
  set_time_limit(120s)
  var busy = World(each(9, 21, 33), each(1, 2))
  run_for(edit busy, 6)
  if each(none, some(flywheel.Direction.clockwise), some(flywheel.Direction.counterclockwise))
      is some(direction) {
    for _ in 0..4 { busy.flywheel.fling(direction) }
    expect run_until(edit busy, 2, now => now.flywheel.rpm() > 59.0)
  }

  var braked = copy busy, held = copy busy
  braked.flywheel.toggle_brake()
  held.flywheel.grab()
  run_for(edit braked, 1)
  run_for(edit held, 1)
  expect braked.flywheel.spin == 0.0 and held.flywheel.rpm() < 1.0001
}

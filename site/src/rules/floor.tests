import ../helpers/samples { door_at, spot_at }

const anyone = Build { girth: 50, pace: 140, nerve: 50 }

fn floor_with(spots: [Spot]) -> Floor {
  var floor = Floor(door_at(45).angle)
  for spot in spots { floor.add(Walker { build: anyone, spot }) }
  floor
}

test "an empty floor counts nobody" {
  expect floor_with([]).headcount() == Headcount { outside: 0, compartments: [0; 4], inside: 0 }
}

test "the count follows someone from the street, round the door and into the lobby" {
  (waiting, arrived) = (spot_at(400, 270), spot_at(400, 90))
  var floor = floor_with([spot_at(201, 270), waiting, arrived])
  expect floor.headcount() == Headcount { outside: 2, compartments: [0, 0, 0, 0], inside: 1 }

  floor.tick(0, [spot_at(150, 270), waiting, arrived])
  expect floor.headcount() == Headcount { outside: 1, compartments: [0, 0, 1, 0], inside: 1 }

  // The rider only wants to stand still, and is swept half way round by the wing behind.
  for _ in 0..60 {
    floor.tick(plan.max_turn, [floor.walkers[0].spot, waiting, arrived])
  }

  expect floor.headcount() == Headcount { outside: 1, compartments: [0, 0, 1, 0], inside: 1 }

  floor.tick(0, [spot_at(210, 90), waiting, arrived])
  expect floor.headcount() == Headcount { outside: 1, compartments: [0, 0, 0, 0], inside: 2 }
}

test "a slide moves one walker, and leaves the door with its angle and its speed" {
  (first, second) = (spot_at(400, 270), spot_at(300, 270))
  var floor = floor_with([first, second])
  floor.tick(plan.degree, [first, second])
  floor.slide(1, first)
  expect floor.walkers.map(walker => walker.spot) == [first, first]
  expect floor.door == door_at(46, rpm: 20)
}

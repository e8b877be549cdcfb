import ../sim/touch { Touch }
import ../sim/world { World }

const free = Body { radius: 25.0, position: Vector {} }

test "someone with room is round, and has their head in the middle" {
  expect outline(free).all(point => point.length().is_near(25.0, 1e-9))
  oval = head(free, outline(free))
  expect oval.middle.length() < 1e-9 and (oval.depth, oval.breadth) == (19.0, 19.0)
}

test "in a corner, the body and the head stop at both walls" {
  touches: List<Touch> = [
    Touch { direction: Vector { y: 1.0 }, room: 10.0 },
    Touch { direction: Vector { x: 1.0 }, room: 6.0 },
  ]

  body = Body { ..free, touches }
  expect outline(body).all(point => point.x < 6.001 and point.y < 10.001)
  oval = head(body, outline(body))
  expect oval.tilt.is_near(tau / 4.0, 1e-9)
  expect (oval.middle.x + oval.depth).is_near(6.0, 1e-9)
  expect (oval.middle.y + oval.breadth).is_near(10.0, 1e-9)
}

test "the hub gets the arms that no companion has, and a single one is on the far side from them" {
  rider = Person(World(1, 1).people[0].profile, Vector { x: -130.0 })
  (north, south) = (Vector { x: -130.0, y: -70.0 }, Vector { x: -130.0, y: 70.0 })
  expect arms_to_hub(rider, []).map(arm => arm.0.y > 0.0) == [true, false]
  expect arms_to_hub(rider, [north]).map(arm => arm.0.y > 0.0) == [true]
  expect arms_to_hub(rider, [south]).map(arm => arm.0.y > 0.0) == [false]
  expect arms_to_hub(rider, [north, south]).is_empty()
}

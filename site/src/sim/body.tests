const east = Vector { x: 1.0 }
const south = Vector { y: 1.0 }

fn adult_at(x: F64, y: F64) -> Body { Body { radius: 30.0, position: Vector { x, y } } }

test "an adult and a child push each other equally, and meet at one face" {
  (adult, child) = (adult_at(0.0, 0.0), Body { radius: 20.0, position: east * 40.0 })
  (some(on_adult), some(on_child)) =
    (adult.touch_of(child), child.touch_of(adult)) else panic("they touch")
  expect (on_adult.room, on_child.room) == (24.0, 16.0)
  expect adult.push_from(on_adult).x < 0.0
  expect (adult.push_from(on_adult) + child.push_from(on_child)).length() < 1e-9
}

test "a squeezed body goes flat, bulges sideways, and is round again soon after" {
  var body = adult_at(0.0, 0.0)
  for _ in 0..240 { body.feel([Touch { direction: east, room: 15.0 }]) }
  expect body.extent(east) == 15.0 and body.extent(south) > 36.0
  expect body.next_position(Vector {}).x < 0.0

  for _ in 0..240 { body.feel([]) }
  expect body.extent(each(east, south)).is_near(30.0, 0.1)
}

test "leaning east on the north wing turns the door clockwise, and leaning on a wall doesn't" {
  var body = adult_at(-20.0, -100.0)
  body.feel([Touch { direction: east, room: 16.0, is_wing: true }])
  expect body.torque_on_door() > 0.0
  body.feel([Touch { direction: east, room: 16.0 }])
  expect body.torque_on_door() == 0.0
}

import ../helpers/samples { door_at }

fn rooms_at(x: F64, y: F64) -> List<F64> {
  surfaces_near(Vector { x, y }, 30.0, Wings.of(door_at(45))).map(touch => touch.room.round())
}

test "a wing that's coming up behind is felt, with its speed" {
  wings = Wings.of(door_at(0, rpm: 60))
  [touch] = surfaces_near(Vector { x: 20.0, y: -100.0 }, 30.0, wings) else panic("not just one")
  expect touch.is_wing and touch.room == 16.0 and touch.direction == Vector { x: -1.0 }
  expect touch.velocity.x.round() == 628.0
}

test "the curved glass is felt from both sides, and the mouths are open" {
  expect rooms_at(0.0, -180.0) == [14.0]
  expect rooms_at(-135.0, 180.0) == [19.0]
  expect rooms_at(each(-200.0, 200.0), 0.0) == []
}

test "the hotel's wall and the edges of the floor are felt" {
  expect rooms_at(-30.0, 280.0) == [16.0, 10.0]
  expect rooms_at(550.0, 0.0) == [-5.0]
}

fn is_blocked_across(y: F64, from_x: F64, to_x: F64) -> Bool {
  is_blocked(Vector { x: from_x, y }, Vector { x: to_x, y }, Wings.of(door_at(45)))
}

test "an arm can reach through a mouth, but not through a wing, the curved glass or the wall" {
  expect not is_blocked_across(0.0, 150.0, 250.0)
  expect not is_blocked_across(100.0, -50.0, 50.0)
  expect not is_blocked_across(180.0, 150.0, 250.0)
  expect is_blocked_across(100.0, 50.0, 150.0)
  expect is_blocked_across(180.0, 50.0, 150.0)
  expect is_blocked_across(each(-250.0, 250.0), -50.0, 50.0)
}

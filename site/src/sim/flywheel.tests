fn run(edit door: Flywheel, seconds: F64, torque: F64 = 0.0) {
  for _ in 0..(seconds / tick_seconds).to_int_clamped() { door.tick(torque) }
}

fn flung(direction: Direction, times: Int = 1) -> Flywheel {
  var door = Flywheel()
  for _ in 0..times { door.fling(direction) }
  while door.drive is :flung(_) { door.tick(0.0) }
  door
}

test "each fling adds 15 rpm, up to the fastest turn that the rules allow" {
  expect [1, 2, 9].map(times => flung(:clockwise, times: times).rpm().round()) == [15.0, 30.0, 60.0]
  expect flung(:counterclockwise, times: 9).turn() == -plan.max_turn
}

test "a flung door coasts for a long while, and then stops dead" {
  var door = flung(:clockwise)
  run(edit door, 3.0)
  expect 6.0 < door.rpm() < 9.0
  run(edit door, 10.0)
  expect door.spin == 0.0
}

test "the brake stops the door within a second, and holds it against a crowd" {
  var door = flung(:clockwise, times: 4)
  door.toggle_brake()
  run(edit door, 1.0)
  expect door.spin == 0.0
  run(edit door, 1.0, torque: 2_700_000.0)
  expect door.spin == 0.0
  door.toggle_brake()
  run(edit door, 1.0, torque: 210_000.0)
  expect door.rpm() > 3.0
}

test "reversing keeps the speed, and doing it twice changes nothing" {
  var door = flung(:clockwise, times: 2)
  door.reverse()
  expect door.coming_spin() == -door.spin
  door.reverse()
  expect door.coming_spin() == door.spin
}

test "a flick sends the door on, even if it's over before the door has moved" {
  var door = Flywheel()
  door.grab()
  door.drag(-0.6)
  door.let_go()
  run(edit door, 0.5)
  expect door.direction() == :counterclockwise and door.rpm() > 30.0
}

test "a still hand stops the door, and doesn't throw it back" {
  var door = flung(:clockwise, times: 4)
  door.grab()
  run(edit door, 1.0)
  door.let_go()
  run(edit door, 0.2)
  expect door.spin == 0.0
}

test "under a still hand, a harder shove inches the door along faster, but never above 1 rpm" {
  (torque, rpm) = each((250_000.0, 0.25), (500_000.0, 0.5), (1_300_000.0, 1.0), (1e12, 1.0))
  sign = each(-1.0, 1.0)
  var door = Flywheel()
  door.grab()
  run(edit door, 1.0, torque: torque * sign)
  expect (door.spin * 60.0 / tau).is_near(rpm * sign, 0.01)
}

test "a hand that has dragged the door and then stopped holds it just as firmly" {
  var door = Flywheel()
  door.grab()
  door.drag(0.5)
  run(edit door, 2.0, torque: each(-2_000_000.0, 2_000_000.0))
  expect door.rpm() < 1.0001
}

test "a door that has nearly coasted to a stop is reversed too" {
  direction = each(Direction.all)
  var door = flung(direction)
  while door.rpm() > 0.4 { door.tick(0.0) }
  door.reverse()
  run(edit door, 0.2)
  expect door.direction() != direction and door.rpm() > 5.0
}

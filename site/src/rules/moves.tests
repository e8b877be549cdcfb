import ../helpers/samples { door_at, spot_at }
import ../sim/space { Vector }

const bold = Build { girth: 50, pace: 180, nerve: 100 }
const timid = Build { girth: 50, pace: 180, nerve: 0 }

test "a wing scoops up someone who stands still" {
  here = spot_at(100, 15)
  scooped = settle(door_at(10, rpm: 60), bold, here, here)

  // The wing is now at 13 degrees, and 8 cm is 4.58 degrees at a meter from the axle.
  expect scooped == Spot { distance: 100 * centimeter, bearing: 175_836 }
}

test "a leap at the wing ahead stops short of it, even across north" {
  landed = settle(door_at(20), bold, spot_at(100, 350), spot_at(100, 60))
  expect landed.bearing == 154_164
}

test "the bold take a gap that the timid can't even be shoved into" {
  (door, from, wish) = (door_at(80, rpm: 12), spot_at(201, 100), spot_at(199, 100))
  expect settle(door, bold, from, wish) == wish
  expect settle(door, timid, from, wish) == from
}

test "a rider leaves by a mouth, and not through the curved glass" {
  expect settle(door_at(45), timid, spot_at(199, 90), spot_at(201, 90)) == spot_at(201, 90)
  expect settle(door_at(45), timid, spot_at(199, 10), spot_at(201, 11)) == spot_at(199, 11)
}

test "nobody walks through the hotel's wall" {
  expect settle(door_at(45), bold, spot_at(250, 359), spot_at(250, 1)) == spot_at(250, 359)
}

test "nobody takes a short cut through the drum, or over the tip of a wing" {
  (from, wish) = each((spot_at(201, 10), spot_at(201, 170)), (spot_at(200, 89), spot_at(200, 91)))
  expect settle(door_at(90), timid, from, wish) == from
}

test "nobody is pushed onto the axle, where the wings meet" {
  expect settle(door_at(45), bold, spot_at(20, 90), spot_at(0, 90)) == spot_at(16, 90)
}

type Centimeters = Int where 0 <= it <= 400

// Follows a move along its straight line, by ordinary geometry that the referee has no share in.
fn check_path(door: Door, from: Spot, to: Spot) {
  (start, end) = (space.position_of(from), space.position_of(to))
  var quadrants = Set<(Bool, Bool)>()
  for step in 0..=50 {
    share = F64(step) / 50.0
    here = start + (end - start) * share
    if here.length() > 199.999 { continue }
    expect from.is_in_drum() or to.is_in_drum()
    expect here.length() > 8.0  // The wings meet at the axle.

    wing = Vector.toward(space.radians(door.angle) + space.radians(door.turn) * share)
    _ = quadrants.add((wing.cross(here) > 0.0, wing.dot(here) > 0.0))
  }

  expect quadrants.size <= 1
}

test "whatever leaps are proposed, nobody meets a wing on the way" (
  angle: Bearing,
  leaps: List<(plan.Turn, Centimeters, Bearing)>,
) {
  var door = Door { angle }
  var here = each(spot_at(201, 270), Spot {
    distance: 120 * centimeter,
    bearing: (angle + 45 * degree) % full_turn,
  })

  for (turn, centimeters, bearing) in leaps {
    door.turn = turn
    there = settle(door, bold, here, Spot { distance: centimeters * centimeter, bearing })
    check_path(door, here, there)
    door = door.turned()
    here = there
  }
}

test "a paused door's openings are judged at the speed that it was going" {
  (door, from, wish) = (door_at(80, rpm: 12), spot_at(201, 100), spot_at(199, 100))
  expect settle_while_paused(door, bold, from, wish) == wish
  expect settle_while_paused(door, timid, from, wish) == from
  expect settle_while_paused(door_at(80), timid, from, wish) == wish
}

test "a paused wing scoops nobody up, and still can't be passed" {
  (door, here) = (door_at(10, rpm: 60), spot_at(100, 15))
  expect settle_while_paused(door, bold, here, here) == here
  expect settle_while_paused(door, bold, here, spot_at(100, 0)).bearing == 145_836
}

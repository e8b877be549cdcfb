import ./samples { door_at, spot_at }

const bold = Build { girth: 50, pace: 180, nerve: 100 }
const timid = Build { girth: 50, pace: 180, nerve: 0 }

test "a wing scoops up someone who stands still" {
  here = spot_at(100, 15)
  scooped = settle(door_at(10, rpm: 60), bold, here, here)

  // The wing is now at 13 degrees, and 8 cm is 4.58 degrees at a meter from the axle.
  expect scooped == Spot { distance: 100 * centimeter, bearing: 175_836 }
}

test "a leap at the wing ahead stops short of it, even across north" {
  landed = settle(door_at(20), bold, spot_at(100, 350), spot_at(100, 60))
  expect landed.bearing == 154_164
}

test "the bold take a gap that the timid can't even be shoved into" {
  (door, from, wish) = (door_at(80, rpm: 12), spot_at(201, 100), spot_at(199, 100))
  expect settle(door, bold, from, wish) == wish
  expect settle(door, timid, from, wish) == from
}

test "a rider leaves by a mouth, and not through the curved glass" {
  expect settle(door_at(45), timid, spot_at(199, 90), spot_at(201, 90)) == spot_at(201, 90)
  expect settle(door_at(45), timid, spot_at(199, 10), spot_at(201, 11)) == spot_at(199, 11)
}

test "nobody walks through the hotel's wall" {
  expect settle(door_at(45), bold, spot_at(250, 359), spot_at(250, 1)) == spot_at(250, 359)
}

test "nobody takes a short cut through the drum, or over the tip of a wing" {
  (from, wish) = each((spot_at(201, 10), spot_at(201, 170)), (spot_at(200, 89), spot_at(200, 91)))
  expect settle(door_at(90), timid, from, wish) == from
}

test "nobody is pushed onto the axle, where the wings meet" {
  expect settle(door_at(45), bold, spot_at(20, 90), spot_at(0, 90)) == spot_at(16, 90)
}

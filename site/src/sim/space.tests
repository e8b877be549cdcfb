test "a position survives the trip through the rules' whole numbers" (x: i8, y: i8) {
  position = Vector { x: F64(x) * 4.3, y: F64(y) * 2.3 }
  expect position_of(spot_of(position)).distance_to(position) < 0.002
}

expect spot_of(Vector { x: 300.0 }) == Spot { distance: 300_000, bearing: plan.quarter_turn }
expect spot_of(Vector { y: 300.0 }) == Spot { distance: 300_000, bearing: plan.half_turn }

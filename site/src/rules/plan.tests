import ../helpers/samples { door_at, spot_at }

test "the lobby is to the east, and the street to the west" {
  expect door_at(0).place_of(spot_at(300, 90)) == :floor(:inside)
  expect door_at(0).place_of(spot_at(300, 270)) == :floor(:outside)
}

test "the drum ends at the tips of the wings" {
  expect door_at(45).place_of(spot_at(199, 90)) == :door(0)
  expect door_at(45).place_of(spot_at(200, 90)) == :floor(:inside)
}

test "the compartments are numbered clockwise from the first wing" {
  places = [310, 20, 40, 130, 290].map(bearing => door_at(300).place_of(spot_at(100, bearing)))
  expect places == [:door(0), :door(0), :door(1), :door(2), :door(3)]
}

test "the door turns past north in both directions" {
  expect door_at(359, rpm: 60).turned().angle == 2 * degree
  expect door_at(1, rpm: -60).turned().angle == 358 * degree
}

expect swing(350 * degree, 10 * degree) == 20 * degree
expect swing(10 * degree, 350 * degree) == -20 * degree

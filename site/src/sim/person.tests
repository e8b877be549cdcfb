import random
import ../helpers/samples { spot_at }

// Someone steps in from the street, and is carried through each of these angles in turn.
fn laps_after(swings: [Int]) -> Int {
  var rng = random.new(1), bearing = 270
  var rider = Person(cast.make_group(1, edit rng)[0], Vector { x: -201.0 })
  for degrees in swings {
    bearing = (bearing + degrees).floor_mod(360)
    rider.arrive(spot_at(120, bearing), :door(0))
  }

  rider.extra_laps()
}

test "an extra lap is counted each time that a rider goes right past the far mouth" {
  expect laps_after([-90, -90, -80]) == 0
  expect laps_after([-90, -90, -100]) == 1
  expect laps_after([160, 160, 160, 160]) == 2
  expect laps_after([140, 140, -90, 90, -90]) == 1
}

test "however a ride goes, the rider's last side is the one they came from, until they step out" (
  from: Side,
  swings: List<i8>,
  to: Side,
) {
  var rng = random.new(1), bearing = if from == :inside { 90 } else { 270 }
  var rider = Person(cast.make_group(1, edit rng)[0], space.out_from_axle(from, 201.0))
  for degrees in swings {
    bearing = (bearing + degrees).floor_mod(360)
    rider.arrive(spot_at(120, bearing), :door(0))
    expect rider.last_side() == from
  }

  rider.arrive(space.spot_of(space.out_from_axle(to, 201.0)), :floor(to))
  expect rider.last_side() == to
}

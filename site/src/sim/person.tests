import random
import ../rules/samples { spot_at }

// Someone steps in from the street, and is carried through each of these angles in turn.
fn laps_after(swings: [Int]) -> Int {
  var rng = random.new(1), bearing = 270
  var rider = Person(cast.make_group(1, edit rng)[0], Vector { x: -201.0 })
  for degrees in swings {
    bearing = (bearing + degrees).floor_mod(360)
    rider.arrive(spot_at(120, bearing), :door(0))
  }

  rider.extra_laps()
}

test "an extra lap is counted each time that a rider goes right past the far mouth" {
  expect laps_after([-90, -90, -80]) == 0
  expect laps_after([-90, -90, -100]) == 1
  expect laps_after([160, 160, 160, 160]) == 2
  expect laps_after([140, 140, -90, 90, -90]) == 1
}

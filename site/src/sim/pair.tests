import random
import ../helpers/samples { door_at }
import ./cast

const wings: Wings = Wings.of(door_at(45))

// Two people of radius 30, on a line from west to east.
fn couple(y: F64, first_x: F64, second_x: F64) -> List<Person> {
  var rng = random.new(1)
  var profile = copy cast.make_group(1, edit rng)[0]
  profile.build.girth = 60
  [first_x, second_x].map(x => Person(profile, Vector { x, y }))
}

test "a stretched arm pulls both companions equally, until the grip goes" {
  var pair = Pair { first: 0, second: 1 }
  stretched = couple(0.0, -400.0, -280.0)
  expect pair.tick(stretched, wings) is none
  expect [0, 1, 2].map(who => pair.pull_on(who, stretched).x.round()) == [572.0, -572.0, 0.0]

  torn = couple(0.0, -400.0, -277.0)
  expect pair.tick(torn, wings) == :lost_grip
  expect pair.pull_on(0, torn) == Vector {}
  expect (pair.sought_by(0, torn), pair.sought_by(1, torn)) == (some(1), some(0))
}

test "a wing parts two hands, and they can't join again through it" {
  var pair = Pair { first: 0, second: 1 }
  divided = couple(100.0, 70.0, 135.0)
  expect pair.tick(divided, wings) == :lost_grip
  for _ in 0..600 { expect pair.tick(divided, wings) is none }
  expect pair.tick(couple(0.0, 70.0, 135.0), wings) == :reunited
}

test "across the door, only the seeker looks, and gives up after 24 seconds" {
  apart = couple(0.0, -300.0, 300.0)
  expect Pair { first: 0, second: 1, bond: :parted(0, 5.0) }.sought_by(1, apart) is none
  expect Pair { first: 0, second: 1, bond: :parted(0, 23.9) }.sought_by(0, apart) == 1
  expect Pair { first: 0, second: 1, bond: :parted(0, 24.1) }.sought_by(0, apart) is none
}

test "a seeker stays aboard while the lost one is riding, and then makes for their side" {
  usual = Goal { side: :inside, target: Vector {} }
  left_behind = couple(0.0, -300.0, -400.0)[0]
  (seeker, rider) =
    (Person { ..left_behind, place: :door(0) }, Person { ..left_behind, place: :door(1) })
  expect search_goal(seeker, rider, usual).side is none
  expect search_goal(seeker, left_behind, usual).side == :outside
  expect search_goal(left_behind, rider, usual).side == :inside
}

import ../helpers/playing { drag_to, run_for, run_until, take_hold_of }
import ./cast { guide }
import ./flywheel { Direction }
import ./story { story_of }
import ./world { World }

fn riders_of(scene: World) -> List<Int> {
  List.filled_by(scene.people.size, who => who).filter(who => scene.people[who].place is :door(_))
}

test "the bold stay aboard until the door is back down to 20 rpm, and the rest fly out" {
  set_time_limit(240s)
  (size, seconds) = (each(21, 33), each(3, 6, 9))
  var scene = World(size, each(1, 2))
  run_for(edit scene, seconds)
  direction = each(Direction.all)
  for _ in 0..4 { scene.flywheel.fling(direction) }
  expect run_until(edit scene, 1, now => now.flywheel.rpm() > 20.0)
  bold = riders_of(scene).filter(who => scene.people[who].profile.build.nerve >= 60)
  timid = riders_of(scene).filter(who => not bold.has(who))
  expect not bold.is_empty()

  var flown = Set<Int>()
  expect run_until(edit scene, 10, now => {
    expect bold.all(who => now.people[who].place is :door(_))
    for who in timid {
      if now.people[who].place is :floor(_) { _ = flown.add(who) }
    }

    now.flywheel.rpm() <= 20.0
  })

  expect flown.size == timid.size
  expect run_until(edit scene, 120, now => now.headcount().inside == size)
}

test "it takes 60% nerve, a ride, and over 20 rpm" {
  var scene = World(1, 1)
  expect run_until(edit scene, 2, now => now.people[guide].place is :door(_))
  var rider = copy scene.people[guide], wheel = Flywheel()
  for _ in 0..2 { wheel.fling(:clockwise) }
  for _ in 0..600 {
    wheel.tick(0.0)
    for nerve in [59, 60] {
      rider.profile.build.nerve = nerve
      expect is_hanging_on(rider, wheel, none) == (nerve == 60 and wheel.rpm() > 20.0)
    }

    expect not is_hanging_on(World(1, 1).people[guide], wheel, none)
  }
}

test "a collar pulls a bold rider out on the pointer's side, and not while it's in the drum" {
  var scene = World(1, 1)
  take_hold_of(edit scene, guide)
  drag_to(edit scene, Vector { x: -150.0 }, 1.0)
  for _ in 0..each(120, 150, 180, 210) {
    scene.flywheel.fling(:clockwise)
    scene.tick()
    expect scene.people[guide].place is :door(_)
  }

  expect scene.flywheel.rpm() > 55.0 and story_of(scene, guide) == "Being dragged, but hanging on."
  side = each(plan.Side.all)
  scene.pull_collar_to(space.out_from_axle(side, 300.0))
  expect run_until(edit scene, 2, now => now.people[guide].place is :floor(_))
  expect scene.people[guide].place == :floor(side) and scene.flywheel.rpm() > 20.0
}

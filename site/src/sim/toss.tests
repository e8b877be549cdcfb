import ../helpers/playing { drag_to, greta, hugo, run_for, run_until, speed_of, take_hold_of }
import ../rules/plan
import ./cast { guide }
import ./world { World }

// Takes someone to a point, and leaves them held there.
fn carry(edit scene: World, who: Int, to: Vector) {
  take_hold_of(edit scene, who)
  drag_to(edit scene, to, 1.0)
  run_for(edit scene, 1)
}

// Pulls until they're going at `speed`, which they may overshoot by up to 50 cm/s.
fn wind_up(edit scene: World, who: Int, toward: Vector, speed: F64) {
  scene.pull_collar_to(toward)
  expect run_until(edit scene, 1, now => now.people[who].body.velocity.length() >= speed)
}

test "a release at 3 m/s is a toss, and a slower one, or a dropped collar, isn't" {
  var scene = World(1, 1), tosses = 0
  carry(edit scene, guide, Vector { x: -480.0, y: -240.0 })
  for tick in 0..200 {
    scene.pull_collar_to(Vector { x: -480.0, y: -240.0 + F64(tick * tick) / 100.0 })
    scene.tick()
    var released = copy scene, dropped = copy scene
    released.release_collar()
    dropped.drop_collar()
    expect released.is_tumbling(guide) == (speed_of(scene, guide) >= 300.0)
    expect released.tug is none and dropped.tug is none and dropped.tosses.is_empty()
    tosses += released.tosses.size
  }

  expect 20 < tosses < 180
}

test "a rider isn't tossed, and nor is someone whose collar slips at speed" {
  var rider = World(1, 1), slipper = World(1, 1)
  carry(edit rider, guide, Vector { x: -180.0 })
  wind_up(edit rider, guide, Vector {}, 300.0)
  rider.release_collar()
  expect rider.tosses.is_empty() and not rider.toss_toward_axle(guide)

  slipper.take_collar(guide, Vector { x: -2000.0, y: -2000.0 })
  for _ in 0..100 { slipper.tick() }
  slipper.pull_collar_to(Vector { x: -2000.0, y: 9000.0 })
  expect run_until(edit slipper, 1, now => now.tug is none)
  slipper.release_collar()
  expect speed_of(slipper, guide) > 300.0 and slipper.tosses.is_empty()
}

test "a toss goes at least a meter, further if it's harder, and ends just below 1.5 m/s" {
  who = each(guide, greta, hugo)
  var lined_up = World(21, 1), furthest = 100.0
  carry(edit lined_up, who, Vector { x: -515.0, y: 255.0 })
  for speed in [300.0, 400.0, 500.0, 600.0] {
    var scene = copy lined_up
    wind_up(edit scene, who, Vector { y: 255.0 }, speed)
    start = scene.people[who].position()
    scene.release_collar()
    expect run_until(edit scene, 3, now => {
      expect now.is_tumbling(who) == (speed_of(now, who) >= 150.0)
      now.tosses.is_empty()
    })

    distance = scene.people[who].position().distance_to(start)
    expect distance > furthest
    furthest = distance
  }
}

test "a tumbler bounces off the floor's edges, the hotel's wall and the drum, and tumbles on" {
  (from, wall) = each(
    (Vector { x: -400.0 }, Vector { x: -400.0, y: 290.0 }),
    (Vector { x: -300.0, y: 100.0 }, Vector { x: -545.0, y: 100.0 }),
    (Vector { x: -300.0, y: 255.0 }, Vector { y: 255.0 }),
    (Vector { x: -215.0, y: 255.0 }, Vector { x: -129.0, y: 153.0 }),
  )
  var scene = World(1, 1)
  carry(edit scene, guide, Vector { x: -400.0, y: from.y })
  carry(edit scene, guide, from)
  wind_up(edit scene, guide, wall, 600.0)
  scene.release_collar()
  heading = (wall - from).with_length(1.0)
  expect run_until(edit scene, 1, now => now.people[guide].body.velocity.dot(heading) < 0.0)
  expect scene.is_tumbling(guide) and scene.people[guide].body.velocity.dot(heading) < -150.0
}

// How far Greta comes back from the end of the street, in a third of a second after her release.
fn way_back(take scene: World) -> F64 {
  scene.release_collar()
  for _ in 0..40 { scene.tick() }
  scene.people[greta].position().x + 545.0
}

test "Greta bounces if she's released as she gets to the end of the street, or a little sooner" {
  var scene = World(21, 1), ticks = List<World>()
  scene.slide(greta, Vector { x: -250.0, y: 240.0 })
  scene.take_collar(greta, Vector { x: -610.0, y: 240.0 })
  while scene.people[greta].position().x >= -540.0 {
    scene.tick()
    ticks.push(scene)
  }

  expect 450.0 < speed_of(scene, greta) < 600.0
  for released in ticks[ticks.size - 5..] { expect way_back(released) > 100.0 }
}

// Only the door may end a toss that's still going at 3 m/s, by letting them in or keeping them out.
fn check_rolls_to_a_stop(take scene: World, who: Int, take speed: F64) {
  for _ in 0..12 {
    scene.tick()
    here = scene.people[who].position()
    if not scene.is_tumbling(who) {
      expect speed < 300.0 or (here.length() < 215.0 and here.y.abs() < 140.0)
      return
    }

    speed = speed_of(scene, who)
  }
}

// These reach past the street's edges, the hotel's wall and the curved glass.
data Target { x: u8, y: i8 }

fn Target.point(self) -> Vector { Vector { x: 100.0 - F64(@x) * 3.0, y: F64(@y) * 3.2 } }

test "wherever a toss starts, by a release or by T, no wall or edge stops it dead" (
  start: Target,
  pointer: Target,
) {
  set_time_limit(120s)
  var scene = World(1, 1)
  scene.slide(guide, start.point())
  var by_key = copy scene
  if by_key.toss_toward_axle(guide) { check_rolls_to_a_stop(by_key, guide, 800.0) }

  scene.take_collar(guide, pointer.point())
  for _ in 0..80 {
    scene.tick()
    var released = copy scene
    released.release_collar()
    if released.is_tumbling(guide) {
      check_rolls_to_a_stop(released, guide, speed_of(scene, guide))
    }
  }
}

test "a toss at the axle is 8 m/s, and ends in the door, at a narrow opening, or in a catch" {
  var scene = World(1, 1)
  carry(edit scene, guide, Vector { x: -400.0, y: 100.0 })
  expect not scene.toss_toward_axle(guide) and scene.tosses.is_empty()
  scene.release_collar()
  expect scene.toss_toward_axle(guide)
  expect scene.people[guide].body.velocity.distance_to(Vector { x: 776.1, y: -194.0 }) < 1.0

  var caught = copy scene, refused = copy scene
  take_hold_of(edit caught, guide)
  expect caught.tosses.is_empty()

  expect run_until(edit scene, 1, now => now.people[guide].place is :door(_))
  expect scene.tosses.is_empty() and speed_of(scene, guide) > 400.0

  for _ in 0..4 { refused.flywheel.fling(:clockwise) }
  expect not run_until(edit refused, 3, now => now.people[guide].place is :door(_))
  expect refused.tosses.is_empty()
}

fn overlap(a: Person, b: Person) -> Bool {
  a.position().distance_to(b.position()) < F64(a.profile.build.girth + b.profile.build.girth) / 2.0
}

test "each toss counts just those whom the tumbler hits, once each, and they're briefly dizzy" {
  who = each(11..=20)
  var scene = World(21, 1), counted = 0
  scene.flywheel.toggle_brake()
  for _ in 0..2 {
    var hit = Set<Int>()
    expect scene.toss_toward_axle(who)
    expect run_until(edit scene, 5, now => {
      for other, person in now.people {
        if other != who and overlap(person, now.people[who]) { _ = hit.add(other) }
      }

      now.tosses.is_empty()
    })

    counted += hit.size
    expect scene.tally.bowled_over == counted and hit.size > 0
    for other, person in scene.people { expect person.is_dizzy() == hit.has(other) }

    // The second toss is from the same place, once everyone has recovered.
    scene.send_guide_to(Vector { x: -360.0 })
    carry(edit scene, who, Vector { x: -520.0, y: 0.0 })
    scene.drop_collar()
    expect scene.people.all(person => not person.is_dizzy())
  }
}

test "someone who's hit is knocked out of the tumbler's way" {
  var scene = World(2, 1)
  scene.send_guide_to(Vector { x: -360.0 })
  carry(edit scene, 1, Vector { x: -520.0, y: 2.0 })
  run_for(edit scene, 1)
  scene.drop_collar()
  expect scene.people[guide].position().distance_to(Vector { x: -360.0 }) < 10.0
  expect scene.toss_toward_axle(1)
  expect run_until(edit scene, 1, now => now.people[guide].position().y.abs() > 50.0)
  expect scene.tally.bowled_over == 1 and not scene.is_tumbling(guide)
}

test "nobody is hit through the hotel's wall, the drum or a wing, though they are in the open" {
  wings = Wings.of(plan.Door { angle: 45 * plan.degree })
  (here, there, is_open) = each(
    (Vector { x: -20.0, y: 250.0 }, Vector { x: 20.0, y: 250.0 }, false),
    (Vector { x: -40.0, y: 215.0 }, Vector { x: -40.0, y: 175.0 }, false),
    (Vector { x: -120.0, y: 100.0 }, Vector { x: -100.0, y: 120.0 }, false),
    (Vector { x: -220.0 }, Vector { x: -180.0 }, true),
  )
  tumbler = Body { radius: 30.0, position: here, velocity: (there - here) * 10.0 }
  expect (knock(tumbler, Body { radius: 30.0, position: there }, wings) is not none) == is_open
}

test "someone who was leaning on the tumbler's back isn't hit" {
  tumbler = Body { radius: 30.0, position: Vector { x: -400.0 }, velocity: Vector { x: 800.0 } }
  leaner = Body { radius: 30.0, position: Vector { x: -450.0 } }
  expect knock(tumbler, leaner, Wings.of(plan.Door { angle: 0 })) is none
}

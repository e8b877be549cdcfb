import ../helpers/playing { ada, bao, greta, gretas_corner, hugo, run_for, run_until, speed_of }
import ./cast { guide }
import ./pair
import ./world { Tally, World }

fn is_at(scene: World, who: Int, point: Vector) -> Bool {
  scene.people[who].position().distance_to(point) < 0.05
}

// A lone guide, in front of a door that has stopped at some angle.
fn guide_at_stopped_door(ticks_of_spin: Int) -> World {
  var scene = World(1, 1)
  scene.send_guide_to(Vector { x: -430.0 })
  scene.flywheel.fling(:clockwise)
  for _ in 0..ticks_of_spin { scene.tick() }
  scene.flywheel.toggle_brake()
  run_for(edit scene, 1)
  scene
}

test "someone who's slid through the crowd is at the pointer, and nothing else has changed" {
  var scene = World(21, 1)
  run_for(edit scene, each(0, 2))
  before = copy scene
  for point in [gretas_corner, Vector { x: -300.0, y: -270.0 }] {
    scene.slide(greta, point)
    expect is_at(scene, greta, point) and scene.people[greta].body.velocity == Vector {}
  }

  for who in 0..21 {
    if who != greta { expect scene.people[who] == before.people[who] }
  }

  expect scene.floor.door == before.floor.door and scene.tally == before.tally
}

test "they get to any clear floor on their side in one leap, however the drum is in the way" (
  spin: u8,
  leaps: [(u8, i8); 6],
) {
  var scene = guide_at_stopped_door(spin)
  for (x, y) in leaps {
    point = Vector { x: -15.0 - F64(x) * 529.0 / 255.0, y: F64(y) * 289.0 / 128.0 }
    if point.length() < 208.0 { continue }
    scene.slide(guide, point)
    expect is_at(scene, guide, point)
  }

  for y in [215.0, -215.0, 215.0] {
    scene.slide(guide, Vector { x: -20.0, y })
    expect is_at(scene, guide, Vector { x: -20.0, y })
  }
}

test "the floor's edge, the hotel's wall and the curved glass stop them" {
  (pointer, stop) = each(
    (Vector { x: -9000.0, y: 100.0 }, Vector { x: -544.0, y: 100.0 }),
    (Vector { x: -9000.0, y: -9000.0 }, Vector { x: -544.0, y: -289.0 }),
    (Vector { x: 60.0, y: 260.0 }, Vector { x: -15.0, y: 260.0 }),
    (Vector { x: -48.0, y: 140.0 }, Vector { x: -67.0, y: 196.0 }),
  )

  var scene = World(1, 1)
  scene.slide(guide, Vector { x: -300.0, y: 250.0 })
  scene.slide(guide, Vector { x: -100.0, y: 250.0 })
  scene.slide(guide, pointer)
  expect scene.people[guide].position().distance_to(stop) < 5.0
}

test "they go in by a wide opening, keep to that compartment, and come out by its mouth" {
  var scene = World(21, 1)
  scene.slide(greta, Vector { x: -120.0 })
  expect is_at(scene, greta, Vector { x: -120.0 }) and scene.headcount().compartments[2] == 1
  for pointer in [Vector { y: -150.0 }, Vector { x: 400.0 }, Vector {}, Vector { y: 280.0 }] {
    scene.slide(greta, pointer)
    expect scene.people[greta].place == :door(2)
  }

  scene.slide(greta, Vector { x: -400.0, y: 50.0 })
  expect is_at(scene, greta, Vector { x: -400.0, y: 50.0 }) and scene.headcount().outside == 21
}

test "a rider who was paused in mid-ride goes anywhere in their compartment, and out if it's open" {
  set_time_limit(120s)
  var scene = World(21, 1), shut_in = 0, led_out = 0
  run_for(edit scene, 5)
  for _ in 0..each(0, 4) { scene.flywheel.fling(:counterclockwise) }
  for _ in 0..300 {
    scene.tick()
    for who, person in scene.people {
      :door(n) = person.place else continue
      if (who + scene.floor.door.angle) % 7 != 0 { continue }
      middle = Vector.toward(space.radians(scene.floor.door.angle + (90 * n + 45) * plan.degree))
      var slid = copy scene
      slid.slide(who, middle * 120.0)
      expect is_at(slid, who, middle * 120.0)

      // The glass spans 96 degrees, which shuts a compartment that's within 3 of its middle.
      off_north = (middle.x / middle.y).atan().to_degrees().abs()
      if off_north < 3.0 {
        for x in [-400.0, 400.0] { slid.slide(who, Vector { x, y: middle.y * 150.0 }) }
        expect slid.people[who].place == person.place
        shut_in += 1
      } else if off_north > 55.0 {
        slid.slide(who, middle * 280.0)
        expect is_at(slid, who, middle * 280.0)
        led_out += 1
      }
    }
  }

  expect shut_in > 0 and led_out > 0
}

test "an extra lap is counted once, even if its rider is slid over the line and back" {
  var scene = World(1, 1)
  scene.slide(guide, Vector { x: -100.0 })
  for _ in 0..4 { scene.flywheel.fling(:clockwise) }
  expect run_until(edit scene, 5, now => now.people[guide].ridden > 265 * plan.degree)
  here = scene.people[guide].position()
  scene.slide(guide, Vector.toward(here.bearing() + 0.5) * 100.0)
  expect scene.people[guide].ridden > 270 * plan.degree and scene.tally.extra_laps == 0
  scene.slide(guide, here)
  expect run_until(edit scene, 5, now => now.people[guide].ridden > 360 * plan.degree)
  expect scene.tally.extra_laps == 1
}

test "nobody is slid into a door that was paused at 60 rpm, at any angle" {
  var scene = World(21, 1)
  for _ in 0..each(120, 127, 134, 141) {
    scene.flywheel.fling(:clockwise)
    scene.tick()
  }

  for y in [0.0, -70.0, 70.0] {
    pointer = Vector { x: -120.0, y }
    scene.slide(ada, pointer)
    expect scene.people[ada].position().distance_to(pointer.with_length(208.0)) < 10.0
    expect scene.people[ada].position().length() > 207.9
  }
}

test "sliding a tumbler ends their toss and no other, and they set off at a walk" {
  var scene = World(21, 1)
  expect scene.toss_toward_axle(greta) and scene.toss_toward_axle(hugo)
  scene.slide(greta, Vector { x: -300.0, y: 252.0 })
  expect not scene.is_tumbling(greta) and scene.is_tumbling(hugo)
  expect not run_until(edit scene, 1, now => {
    now.people[greta].body.velocity.length() > F64(now.people[greta].profile.build.pace)
  })
}

test "a grip breaks as it's overstretched, is counted once, and isn't mended during the pause" {
  var scene = World(21, 1)
  (start, companion) = (scene.people[hugo].position(), copy scene.people[bao])
  for centimeters in 0..=120 {
    scene.slide(hugo, start - Vector { y: F64(centimeters) })
    is_too_far = pair.gap_between(scene.people[hugo], companion) >= 62.0
    expect scene.held_by(hugo).is_empty() == is_too_far
    expect scene.tally.lost_grips == if is_too_far { 1 } else { 0 }
  }

  for _ in 0..200 {
    for aside in [120.0, 0.0] { scene.slide(hugo, start - Vector { y: aside }) }
  }

  expect scene.tally == Tally { lost_grips: 1 } and scene.people[bao] == companion
  expect run_until(edit scene, 10, now => now.held_by(hugo) == [bao])
}

test "someone who's slid from the middle of a family loses both grips" {
  var scene = World(21, 1)
  expect scene.held_by(4) == [3, 5]
  scene.slide(4, gretas_corner)
  expect scene.held_by(4).is_empty() and scene.tally.lost_grips == 2
}

test "a grip breaks if a wing comes between two companions, however near they are" {
  var scene = World(21, 1)

  // They go a few centimeters at a time, in turn, until he's just inside the door.
  places = [(hugo, Vector { x: -150.0, y: -110.0 }), (bao, Vector { x: -190.0, y: -160.0 })]
  for _ in 0..50 {
    for (who, place) in places {
      here = scene.people[who].position()
      scene.slide(who, here + (place - here).limited_to(10.0))
    }
  }

  expect scene.people[hugo].place == :door(2) and scene.held_by(hugo) == [bao]
  scene.slide(bao, Vector { x: -135.0, y: -163.0 })
  expect pair.gap_between(scene.people[hugo], scene.people[bao]) < 10.0
  expect scene.held_by(hugo).is_empty() and scene.tally.lost_grips == 1
}

fn distance_between(scene: World, first: Int, second: Int) -> F64 {
  scene.people[first].position().distance_to(scene.people[second].position())
}

test "Greta and Ada squash apart from the very same spot, more slowly than a toss, and get in" {
  set_time_limit(120s)
  var scene = World(21, 1)
  scene.slide(greta, scene.people[ada].position())
  expect scene.people[greta].spot == scene.people[ada].spot
  expect not run_until(edit scene, 1, now => max(speed_of(now, greta), speed_of(now, ada)) >= 300.0)
  expect distance_between(scene, greta, ada) > 30.0
  expect run_until(edit scene, 120, now => now.headcount().inside == 21)
  expect scene.tally.bowled_over == 0
}

test "someone who's left flat against a wall, or in a corner, isn't shot off it" {
  var scene = World(21, 1)
  (x, y) = each((-400.0, 400.0), (-600.0, 400.0), (0.0, 260.0), (-80.0, 185.0))
  scene.slide(greta, Vector { x, y })
  expect scene.people[greta].body.squash() > 0.9
  expect not run_until(edit scene, 1, now => speed_of(now, greta) >= 300.0)
  expect scene.people[greta].body.squash() < 0.3
}

// Nothing in how these two walk would ever tell them apart.
test "two companions with the same pace don't stay merged on one spot" {
  var seed = 0
  while World(3, seed).people[1].profile.build.pace != World(3, seed).people[2].profile.build.pace {
    seed += 1
  }

  var scene = World(3, seed)
  scene.send_guide_to(Vector { x: -430.0 })
  for who in [1, 2] { scene.slide(who, Vector { x: -400.0, y: 200.0 }) }
  expect scene.people[1].spot == scene.people[2].spot
  expect run_until(edit scene, 1, now => distance_between(now, 1, 2) > 30.0)
}

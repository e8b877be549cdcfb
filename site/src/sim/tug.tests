import ./cast { guide }
import ./playing { drag_to, greta, run_for, run_until, take_hold_of }
import ./world { World }

test "the cases' people are where the ticket says" {
  people = World(21, 1).people
  expect [greta, playing.ada, playing.bao, playing.hugo].map(who => people[who].profile.name)
    == ["Greta", "Ada", "Bao", "Hugo"]
}

test "on clear floor, a second brings someone within 40 cm of the pointer, and they stay there" {
  ends: List<Vector> = [
    Vector { x: -540.0, y: -285.0 }, Vector { x: -540.0, y: 285.0 }, Vector { x: -250.0, y: 0.0 },
    Vector { x: -245.0, y: 280.0 }, Vector { x: -500.0, y: 10.0 },
  ]

  // The last of these is the longest clear line that there is.
  (from, to) = each(
    (each(ends), each(ends)),
    (Vector { x: -20.0, y: 260.0 }, Vector { x: -540.0, y: 260.0 }),
    (Vector { x: -180.0, y: 260.0 }, Vector { x: -545.0, y: -290.0 }),
  )
  var scene = World(1, 1)
  take_hold_of(edit scene, guide)
  drag_to(edit scene, Vector { x: -400.0, y: from.y }, 1.0)
  drag_to(edit scene, from, 2.0)
  scene.pull_collar_to(to)
  for _ in 0..3 {
    run_for(edit scene, 1)
    expect scene.is_tugged(guide) and scene.people[guide].position().distance_to(to) < 40.0
  }
}

fn greta_at_the_wall() -> World {
  var scene = World(21, 1)
  take_hold_of(edit scene, greta)
  drag_to(edit scene, Vector { x: -511.0, y: 252.0 }, 0.5)
  drag_to(edit scene, Vector { x: 100.0, y: 252.0 }, 1.5)
  run_for(edit scene, 3)
  scene
}

test "someone who's pulled at a wall is squashed against it, and stays on their side" {
  scene = greta_at_the_wall()
  person = scene.people[greta]
  expect scene.is_tugged(greta) and person.place == :floor(:outside)

  // She's 29 cm in radius, and the wall's face is at x = -14.
  expect -30.0 < person.position().x < -20.0 and person.body.extent(Vector { x: 1.0 }) < 16.0
}

test "the collar slips after a whole second at over 3 m, and a moment nearer starts that again" {
  var scene = greta_at_the_wall()
  wall = scene.people[greta].position()
  for (length, ticks) in [(295.0, 600), (305.0, 119), (295.0, 1), (305.0, 119)] {
    scene.pull_collar_to(wall + Vector { x: length })
    for _ in 0..ticks { scene.tick() }
    expect scene.is_tugged(greta)
  }

  scene.tick()
  expect scene.tug is none
  scene.pull_collar_to(wall)
  expect scene.tug is none
  expect run_until(edit scene, 60, now => now.people[greta].place == :floor(:inside))
}

test "someone who's pulled against a wing turns the door that way, but not under the brake" {
  set_time_limit(120s)
  (sign, seconds) = (each(1.0, -1.0), each(1, 10))
  var scene = World(each(1, 21, 33), 1)
  scene.flywheel.toggle_brake()
  take_hold_of(edit scene, guide)
  drag_to(edit scene, Vector { x: -140.0 }, 0.5)
  drag_to(edit scene, Vector { x: -60.0, y: -150.0 * sign }, 0.5)
  run_for(edit scene, seconds)
  expect scene.people[guide].place == :door(2)
  expect scene.floor.door.angle == 45 * plan.degree and scene.flywheel.is_braked()

  scene.flywheel.toggle_brake()
  run_for(edit scene, 1)
  expect F64(plan.swing(45 * plan.degree, scene.floor.door.angle)) * sign > F64(5 * plan.degree)
}

test "ramming a crowd into a corner puts nobody's middle off the floor" {
  set_time_limit(120s)
  corner = Vector { x: -545.0, y: each(290.0, -290.0) }
  var scene = World(33, 1)
  for who in [guide, 5, 12, guide] {
    scene.send_guide_to(corner)
    run_for(edit scene, 2)
    scene.take_collar(who, Vector { x: -250.0, y: -corner.y })
    run_for(edit scene, 1)
    scene.take_collar(who, corner * 1000.0)
    expect not run_until(edit scene, 2, now => {
      now.people.any(person => person.position().x < -545.0 or person.position().y.abs() > 290.0)
    })
  }
}

import ../helpers/playing {
  ada, bao, drag_to, greta, gretas_corner, hugo, run_for, run_until, take_hold_of,
}
import ./cast { guide }
import ./world { World }

test "on clear floor, a second brings someone within 40 cm of the pointer, and they stay there" {
  ends: List<Vector> = [
    Vector { x: -540.0, y: -285.0 }, Vector { x: -540.0, y: 285.0 }, Vector { x: -250.0, y: 0.0 },
    Vector { x: -245.0, y: 280.0 }, Vector { x: -500.0, y: 10.0 },
  ]

  // The last of these is the longest clear line that there is.
  (from, to) = each(
    (each(ends), each(ends)),
    (Vector { x: -20.0, y: 260.0 }, Vector { x: -540.0, y: 260.0 }),
    (Vector { x: -180.0, y: 260.0 }, Vector { x: -545.0, y: -290.0 }),
  )
  var scene = World(1, 1)
  take_hold_of(edit scene, guide)
  drag_to(edit scene, Vector { x: -400.0, y: from.y }, 1.0)
  drag_to(edit scene, from, 2.0)
  scene.pull_collar_to(to)
  for _ in 0..3 {
    run_for(edit scene, 1)
    expect scene.is_tugged(guide) and scene.people[guide].position().distance_to(to) < 40.0
  }
}

fn greta_at_the_wall() -> World {
  var scene = World(21, 1)
  take_hold_of(edit scene, greta)
  drag_to(edit scene, gretas_corner, 0.5)
  drag_to(edit scene, Vector { x: 100.0, y: 252.0 }, 1.5)
  run_for(edit scene, 3)
  scene
}

test "someone who's pulled at a wall is squashed against it, and stays on their side" {
  scene = greta_at_the_wall()
  person = scene.people[greta]
  expect scene.is_tugged(greta) and person.place == :floor(:outside)

  // She's 29 cm in radius, and the wall's face is at x = -14.
  expect -30.0 < person.position().x < -20.0 and person.body.extent(Vector { x: 1.0 }) < 16.0

  // She has her back to the band.
  expect Vector.toward(person.facing).x < -0.99
}

test "the collar slips after a whole second at over 3 m, and a moment nearer starts that again" {
  var scene = greta_at_the_wall()
  wall = scene.people[greta].position()
  for (length, ticks) in [(295.0, 600), (305.0, 119), (295.0, 1), (305.0, 119)] {
    scene.pull_collar_to(wall + Vector { x: length })
    for _ in 0..ticks { scene.tick() }
    expect scene.is_tugged(greta)
  }

  scene.tick()
  expect scene.tug is none
  scene.pull_collar_to(wall)
  expect scene.tug is none
  expect run_until(edit scene, 60, now => now.people[greta].place == :floor(:inside))
}

test "someone who's pulled against a wing turns the door that way, but not under the brake" {
  set_time_limit(120s)
  (sign, seconds) = (each(1.0, -1.0), each(1, 10))
  var scene = World(each(1, 21, 33), 1)
  scene.flywheel.toggle_brake()
  take_hold_of(edit scene, guide)
  drag_to(edit scene, Vector { x: -140.0 }, 0.5)
  drag_to(edit scene, Vector { x: -60.0, y: -150.0 * sign }, 0.5)
  run_for(edit scene, seconds)
  expect scene.people[guide].place == :door(2)
  expect scene.floor.door.angle == 45 * plan.degree and scene.flywheel.is_braked()

  scene.flywheel.toggle_brake()
  run_for(edit scene, 1)
  expect F64(plan.swing(45 * plan.degree, scene.floor.door.angle)) * sign > F64(5 * plan.degree)
}

test "ramming a crowd into a corner puts nobody's middle off the floor" {
  set_time_limit(120s)
  corner = Vector { x: -545.0, y: each(290.0, -290.0) }
  var scene = World(33, 1)
  for who in [guide, 5, 12, guide] {
    scene.send_guide_to(corner)
    run_for(edit scene, 2)
    scene.take_collar(who, Vector { x: -250.0, y: -corner.y })
    run_for(edit scene, 1)
    scene.take_collar(who, corner * 1000.0)
    expect not run_until(edit scene, 2, now => {
      now.people.any(person => person.position().x < -545.0 or person.position().y.abs() > 290.0)
    })
  }
}

test "companions go along with a pull of 0.5 m/s, whoever is pulled, and whichever way" {
  set_time_limit(240s)
  (who, degrees) = (each(1..21), each(0, 90, 180, 270))
  var scene = World(21, 1)

  // The guide stays in the street, so the door parts nobody, and the crowd is in the way.
  scene.send_guide_to(Vector { x: -400.0 })
  run_for(edit scene, 1)
  party = scene.people[who].profile.party
  start = scene.people[who].position()
  far = start + Vector.toward(F64(degrees).to_radians()) * 250.0
  end = Vector { x: far.x.clamp(-520.0, -250.0), y: far.y.clamp(-260.0, 260.0) }
  take_hold_of(edit scene, who)
  drag_to(edit scene, end, start.distance_to(end) / 50.0)
  run_for(edit scene, 1)
  expect scene.people[who].position().distance_to(end) < 40.0
  expect scene.pairs.all(
    two => two.bond is :holding or scene.people[two.first].profile.party != party
  )
}

test "a yank breaks a grip, which is counted once, and the two then find each other" {
  var scene = World(21, 1)
  take_hold_of(edit scene, hugo)
  drag_to(edit scene, Vector { x: -511.0, y: -232.0 }, 2.0)
  expect scene.held_by(hugo) == [bao] and scene.tally.lost_grips == 0
  drag_to(edit scene, Vector { x: -111.0, y: -232.0 }, 0.2)
  expect run_until(edit scene, 1, now => now.sought_by(bao) == hugo)
  expect scene.held_by(hugo).is_empty() and scene.tally.lost_grips == 1
  run_for(edit scene, 1)
  scene.drop_collar()
  expect run_until(edit scene, 10, now => now.held_by(hugo) == [bao])
}

fn is_protesting(scene: World, who: Int) -> Bool {
  protests = ["I won't fit!", "Not in there!", "Too narrow! Let go!", "You can't make me!"]
  scene.chatter.remarks.any(remark => remark.who == who and protests.has(remark.words))
}

test "anyone balks at a fast door and says so, and goes in once it has stopped" {
  set_time_limit(120s)
  who = each(guide, ada, greta, hugo)
  var scene = World(21, 1)
  take_hold_of(edit scene, who)
  for tick in 0..6 * plan.ticks_per_second {
    if tick % 30 == 0 { scene.flywheel.fling(:counterclockwise) }
    if tick == 120 { scene.pull_collar_to(Vector { x: -300.0 }) }
    if tick == 240 { scene.pull_collar_to(Vector {}) }
    scene.tick()
    expect scene.people[who].place == :floor(:outside)
    if tick < 240 { expect not is_protesting(scene, who) }
    if tick > 360 {
      expect is_protesting(scene, who) and scene.people[who].position().length() < 250.0
      expect scene.flywheel.rpm() > 55.0
    }
  }

  scene.flywheel.toggle_brake()
  expect run_until(edit scene, 3, now => now.people[who].place is :door(_))
  expect scene.is_tugged(who) and scene.flywheel.is_braked()
}

test "someone who's pulled at the drum's curved glass is squashed against it, and doesn't balk" {
  var scene = greta_at_the_wall()
  drag_to(edit scene, Vector { x: -50.0, y: 110.0 }, 0.5)
  run_for(edit scene, 1)
  expect 210.0 < scene.people[greta].position().length() < 225.0
  expect not is_protesting(scene, greta)
}

test "the group chases a guide who's held, and she starts no crossing until she's let go" {
  var scene = World(9, 1)
  meeting_point = Vector { x: -430.0 }
  scene.send_guide_to(meeting_point)
  take_hold_of(edit scene, guide)
  for spot in [Vector { x: -420.0, y: -220.0 }, Vector { x: -420.0, y: 220.0 }, meeting_point] {
    drag_to(edit scene, spot, 2.0)
    run_for(edit scene, 12)
    expect scene.people.all(person => person.position().distance_to(spot) < 190.0)
    expect scene.tour.meeting_point == meeting_point
  }

  scene.drop_collar()
  expect run_until(edit scene, 9, now => now.tour.side() == :inside)
}

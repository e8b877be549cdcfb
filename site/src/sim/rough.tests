// Plays roughly with the whole simulation, and checks the rules by ordinary geometry, which shares
// nothing with the referee's bearings.
import ../helpers/playing { run_until }
import ../rules/plan { ticks_per_second }
import ../views/figure
import ./cast
import ./flywheel { Direction }
import ./person { Person }
import ./slide
import ./space { Vector }
import ./world { World }

const half_mouth: F64 = F64(42).to_radians()

type Prank = fling(Direction) | reverse | brake | yank(i8) | let_go | watch

fn play(edit scene: World, prank: Prank) {
  match prank {
    :fling(direction) => scene.flywheel.fling(direction)
    :reverse => scene.flywheel.reverse()
    :brake => scene.flywheel.toggle_brake()
    :yank(_) => scene.flywheel.grab()
    :let_go => scene.flywheel.let_go()
    :watch => {}
  }

  // A hand that was left on the door would calm it down.
  if prank is :fling(_) | :reverse | :brake { scene.flywheel.let_go() }

  for _ in 0..if prank is :watch { 2 * ticks_per_second } else { ticks_per_second / 2 } {
    if prank is :yank(pull) { scene.flywheel.drag(F64(pull) / 100.0) }
    check_tick(edit scene)
  }
}

fn check_tick(edit scene: World) {
  (people_before, wings_before) = (copy scene.people, wings_of(scene))
  scene.tick()
  for who, person in scene.people {
    check_move(people_before[who].position(), wings_before, person.position(), wings_of(scene))
    check_walls(people_before[who].position(), person.position())
    if people_before[who].place is :floor(_) and person.place is :door(_) {
      check_entry(people_before[who], wings_before, wings_of(scene))
    }

    check_drawing(person, wings_of(scene))
    if scene.is_hanging_on(who) { check_handhold(person, wings_of(scene)) }
  }

  check_arms(scene)
}

fn wings_of(scene: World) -> [Vector; 2] {
  first = Vector.toward(space.radians(scene.floor.door.angle))
  [first, first.to_right()]
}

// Two opposite wings make one straight pane, four meters long.
fn check_move(from: Vector, panes_before: [Vector; 2], to: Vector, panes: [Vector; 2]) {
  for n in 0..2 {
    (was, now) = (panes_before[n].cross(from), panes[n].cross(to))
    if was * now >= 0.0 { continue }
    share = was / (was - now)
    expect (panes_before[n].dot(from) * (1.0 - share) + panes[n].dot(to) * share).abs() > 199.9
  }
}

// The angle between a point and the line that runs through the middles of both mouths.
fn slant(point: Vector) -> F64 { (point.y / point.x).atan() }

fn check_walls(from: Vector, to: Vector) {
  (was_riding, is_riding) = (from.length() < 199.9995, to.length() < 199.9995)
  if was_riding != is_riding {
    expect max(slant(from).abs(), slant(to).abs()) < half_mouth + 1e-9
  }

  if not was_riding and not is_riding { expect (from.x < 0.0) == (to.x < 0.0) }
}

// Measures the opening that someone has just stepped into, and holds it against their card.
fn check_entry(person: Person, panes_before: [Vector; 2], panes: [Vector; 2]) {
  build = person.profile.build
  var from = -half_mouth, to = half_mouth
  for tip in panes_before.map(slant) {
    if tip < slant(person.position()) { from = max(from, tip) } else { to = min(to, tip) }
  }

  tip_speed = panes_before[0].distance_to(panes[0]) * 200.0 * F64(ticks_per_second)
  needed = F64(build.girth) + tip_speed * 60.0 / F64(build.pace) + 0.7 * F64(100 - build.nerve)

  // The referee rounds the sweep down by less than 3 cm, and the margin by less than 1.
  expect (to - from) * 200.0 > needed - 4.0
}

fn check_drawing(person: Person, panes: [Vector; 2]) {
  here = person.position()
  expect here.x.abs() <= 545.0 and here.y.abs() <= 290.0
  for point in figure.outline(person.body) { check_move(here, panes, here + point, panes) }
  head = figure.head(person.body, figure.outline(person.body))
  for n in 0..12 {
    (along, angle) = (Vector.toward(head.tilt), F64(n * 30).to_radians())
    rim = along * (head.depth * angle.cos()) + along.to_right() * (head.breadth * angle.sin())
    check_move(here, panes, here + head.middle + rim, panes)
  }

  for side in [-1.0, 1.0] {
    check_move(here, panes, here + figure.hand(person, side), panes)
    check_move(here, panes, here + figure.foot(person, side), panes)
  }
}

fn check_handhold(person: Person, panes: [Vector; 2]) {
  for side in [-1.0, 1.0] {
    (shoulder, hand) = figure.arm_to_hub(person, side)
    for point in [shoulder, hand] { check_move(person.position(), panes, point, panes) }
  }
}

fn check_arms(scene: World) {
  panes = wings_of(scene)
  for two in scene.pairs {
    if two.bond is not :holding { continue }
    check_move(
      scene.people[two.first].position(),
      panes,
      scene.people[two.second].position(),
      panes,
    )
  }
}

test "whatever is done to the door, nobody crosses the glass or is pushed into a narrow gap" (
  seed: u8,
  pranks: [Prank; 8],
) {
  set_time_limit(120s)
  var scene = World(9, seed)
  play(edit scene, :watch)
  for prank in pranks { play(edit scene, prank) }
}

test "the largest group survives being thrashed at full speed, and still gets in" {
  set_time_limit(120s)
  var scene = World(33, each(1, 2))
  thrashing: List<Prank> = [
    :watch, :watch, :yank(127), :yank(127), :reverse, :reverse, :brake, :watch, :brake,
  ]
  for _ in 0..3 {
    for prank in thrashing { play(edit scene, prank) }
  }

  expect run_until(edit scene, 120, now => now.floor.headcount().inside == 33)
}

// A pointer at 100 or -100 is on the floor's edge, and `is_far` puts it ten times as far out.
data Aim { x: i8, y: i8, is_far: Bool }

type Handling = tug(who: u8, Aim) | throw(who: u8, Aim) | toss(who: u8) | prank(Prank)

fn point_of(aim: Aim) -> Vector {
  Vector { x: F64(aim.x) * 5.45, y: F64(aim.y) * 2.9 } * if aim.is_far { 10.0 } else { 1.0 }
}

fn handle(edit scene: World, handling: Handling) {
  match handling {
    :tug(who, aim) | :throw(who, aim) => scene.take_collar(who % scene.people.size, point_of(aim))
    :toss(who) => _ = scene.toss_toward_axle(who % scene.people.size)
    :prank(prank) => return play(edit scene, prank)
  }

  was_braked = scene.flywheel.is_braked()
  for tick in 0..ticks_per_second {
    if handling is :throw(_, _) and tick == 25 { scene.release_collar() }
    check_tick(edit scene)
  }

  expect scene.flywheel.is_braked() == was_braked
}

// They have to be on her side, and no further from her than it takes to hold them all.
fn check_regathering(edit scene: World) {
  scene.drop_collar()
  scene.flywheel.let_go()
  if scene.flywheel.is_braked() { scene.flywheel.toggle_brake() }
  expect run_until(edit scene, 120, now => {
    guide = now.people[cast.guide]
    now.people.all(person => {
      person.place == :floor(now.tour.side())
        and person.position().distance_to(guide.position()) < 150.0 + 4.0 * F64(now.people.size)
    })
  })
}

test "however people are tugged and tossed, the rules hold, and they get back to their guide" (
  seed: u8,
  handlings: [Handling; 8],
) {
  set_time_limit(240s)
  var scene = World(9, seed)
  for handling in handlings { handle(edit scene, handling) }
  check_regathering(edit scene)
}

test "the largest group survives being rammed into a corner and thrown at each edge" {
  set_time_limit(120s)
  var scene = World(33, each(1, 2))
  y: i8 = each(100, -100)
  scene.send_guide_to(point_of(Aim { x: -100, y, is_far: false }))
  for _ in 0..3 {
    handle(edit scene, :tug(0, Aim { x: -50, y: -y, is_far: false }))
    handle(edit scene, :tug(0, Aim { x: -100, y, is_far: true }))
  }

  edges: List<(i8, i8)> = [(-100, 0), (0, 127), (0, -127), (100, y), (-100, y), (-100, -y)]
  for who in 0..33 {
    (across, down) = edges[who % 6]
    handle(edit scene, :throw(u8(who), Aim { x: across, y: down, is_far: true }))
  }

  expect scene.tally.bowled_over > 33
  check_regathering(edit scene)
}

test "two companions who are left in the nooks on each side of the drum get back to the rest" {
  set_time_limit(120s)
  var scene = World(21, 1)
  side = each(-1, 1)
  if side > 0 {
    expect run_until(edit scene, 90, now => now.headcount().inside == 21)
  }

  for who, y in [100.0, -100.0] {
    scene.take_collar(who + 1, Vector { x: 330.0 * F64(side), y: 2.6 * y })
    for _ in 0..ticks_per_second { check_tick(edit scene) }
    scene.pull_collar_to(Vector { y: 2.0 * y })
    for _ in 0..ticks_per_second / 2 { check_tick(edit scene) }
    expect scene.people[who + 1].position().x.abs() < 50.0
  }

  check_regathering(edit scene)
}

test "the foot of someone who's squeezed as long as they go doesn't reach through a wing" {
  var scene = World(9, 236)
  handle(edit scene, :tug(1, Aim { x: 1, y: -52, is_far: false }))
  handle(edit scene, :throw(8, Aim { x: -91, y: 30, is_far: true }))
  handle(edit scene, :prank(:watch))
  handle(edit scene, :tug(2, Aim { x: 10, y: -43, is_far: true }))
}

// Checks each step of the way, and then the picture that the pause is left showing.
fn check_slide(edit scene: World, who: Int, pointer: Vector) {
  (before, panes) = (copy scene, wings_of(scene))
  door = before.floor.door
  next_wing = Vector.toward(space.radians(door.angle + door.turn))
  var slider = copy before.people[who]
  for step in slide.route(door, before.floor.walkers[who], pointer) {
    check_move(slider.position(), panes, space.position_of(step), panes)
    check_walls(slider.position(), space.position_of(step))
    if step.is_in_drum() and not slider.spot.is_in_drum() {
      check_entry(slider, panes, [next_wing, next_wing.to_right()])
    }

    slider.arrive(step, door.place_of(step))
  }

  scene.slide(who, pointer)
  expect scene.people[who].position().distance_to(slider.position()) < 4.1
  check_drawing(scene.people[who], panes)
  if scene.is_hanging_on(who) { check_handhold(scene.people[who], panes) }
  check_arms(scene)
  for other, person in scene.people { expect other == who or person == before.people[other] }
  expect scene.floor.door == door and scene.tally.bowled_over == before.tally.bowled_over
}

// Each of these slides is a drag through four points. Two are near the door, where it's tight.
data Shot { before: Handling, slides: [(u8, [Aim; 4]); 3] }

test "however people are slid between bouts of play, the rules hold, and they get back together" (
  seed: u8,
  shots: [Shot; 4],
) {
  set_time_limit(240s)
  var scene = World(9, seed)
  for shot in shots {
    handle(edit scene, shot.before)
    scene.drop_collar()
    for (who, aims) in shot.slides {
      for n, aim in aims {
        near_door = Vector { x: F64(aim.x), y: F64(aim.y) } * 1.8
        check_slide(edit scene, who % 9, if n % 2 == 0 { point_of(aim) } else { near_door })
      }
    }
  }

  check_regathering(edit scene)
}

test "the largest group can be piled on one spot, in the open, a corner, a nook or the door" {
  set_time_limit(240s)
  var scene = World(33, 1)
  (x, y) = each((-400.0, 0.0), (-600.0, 400.0), (-1.0, 201.0), (-120.0, 0.0), (0.0, 0.0))
  for who in 0..33 {
    for point in [Vector { x: -400.0 }, Vector { x, y }] { check_slide(edit scene, who, point) }
  }

  for _ in 0..3 * ticks_per_second { check_tick(edit scene) }
  expect scene.tosses.is_empty() and scene.tally.bowled_over == 0
  check_regathering(edit scene)
}

// Whom or what a press picks, held against the picture.
import math { tau }
import random
import test_tabs { BrowserTab, becomes_true, css, wait }
import ./helpers/mouse { Mouse }
import ./helpers/picture { shapes_of }
import ./helpers/playing { ada, greta, hugo, on_door }
import ./helpers/reading { everyone, meeting_point, pixel_size, position_of }
import ./sim/cast { guide }
import ./sim/space { Vector, angle_between }
import ./sim/world { World }

with test_tabs

test "a press on Hugo, who's on top of Greta, picks him, and one where only she shows picks her" {
  set_time_limit(120s)
  var mouse = Mouse(1280, 800, starts_paused: true)
  (tab, his, aside) = (mouse.tab, Vector { x: -505.0, y: 132.0 }, Vector { x: -400.0, y: 250.0 })
  hers = position_of(tab, greta)
  mouse.slide(hugo, his)
  mouse.click_at(his)
  expect tab.texts(css(".tourist h2")) == ["Hugo"]
  mouse.click_at(Vector { x: -534.0, y: 132.0 })
  expect tab.texts(css(".tourist h2")) == ["Greta"]
  mouse.slide(hugo, aside)
  expect position_of(tab, hugo).distance_to(aside) < 2.0 and position_of(tab, greta) == hers
}

// `seam` is the middle of the line round a body, which is 2.5 cm thick.
data Drawn { name: Text, seam: List<Vector> }

// These go from the bottom of the picture to the top.
fn bodies_on(tab: BrowserTab) -> List<Drawn> {
  people = World(21, 1).people
  List.filled_by(21, layer => {
    id = tab.attribute(css(":nth-child({layer + 1} of .person)"), "id") else panic("there's no id")
    who = id.replace("person-", "").to_int() else panic("it has no number")
    Drawn {
      name: people[who].profile.name,
      seam: shapes_of(tab, "#{id} .body", steps: 32)[0].points,
    }
  })
}

// This is negative for a point that's on the body.
fn Drawn.gap_to(self, point: Vector) -> F64 {
  bearings = @seam.map(at => (at - point).bearing())
  var turn = 0.0
  for n in 1..bearings.size { turn += angle_between(bearings[n - 1], bearings[n]) }
  nearest = @seam.map(at => at.distance_to(point)).min() else panic("there's no seam")
  (if turn.abs() > 1.0 { -nearest } else { nearest }) - 1.25
}

// The last two are during play, which stands still while a test doesn't wait.
type Crush = piled | against_brake | flung

test "a tap picks the body that's on top, or else the nearest within 10 pixels, or else nobody" {
  set_time_limit(240s)
  var mouse = Mouse(1280, 800, starts_paused: true), rng = random.new(1), kinds = Set<Text>()
  (tab, crush) = (mouse.tab, each(Crush.all))
  if crush == :piled {
    for n, who in [hugo, 3, ada, 9, guide, greta] {
      mouse.slide(who, Vector { x: -150.0, y: -90.0 } + Vector.toward(F64(n) * 2.4) * F64(n * 8))
    }
  } else {
    tab.press("p")
    wait(6s)
    for key in if crush == :flung { ["left", "left"] } else { ["left", "b"] } { tab.press(key) }
    wait(400ms)
  }

  bodies = bodies_on(tab)
  riders = bodies.filter(body => body.seam[0].length() < 200.0)
  reach = 10.0 * pixel_size(tab)
  for _ in 0..60 {
    seam = riders[rng.below(riders.size)].seam
    point = seam[rng.below(seam.size)] + Vector.toward(rng.float() * tau) * (rng.float() * 20.0)
    gaps = bodies.map(body => body.gap_to(point))
    [least, next, ..] = gaps.sorted() else panic("there's nobody")

    // The page rounds its figures, so these could go either way.
    if gaps.any(gap => gap.abs() < 0.3) or (least - reach).abs() < 0.3 { continue }
    if least > 0.0 and next - least < 0.3 { continue }

    (kind, layer): (Text, Int?) = if least < 0.0 {
      ("on a body", gaps.find_last_where(gap => gap < 0.0))
    } else if least < reach {
      ("near one", gaps.find(least))
    } else {
      ("on nobody", none)
    }

    names: List<Text> = if layer is some(picked) { [bodies[picked].name] } else { [] }
    mouse.click_at(point)
    expect tab.texts(css(".tourist h2")) == names
    if not names.is_empty() { tab.click("Stop following") }
    _ = kinds.add(kind)
  }

  expect kinds.size == 3
}

test "a tap on a tourist follows them, and doesn't send the guide" {
  set_time_limit(120s)
  var mouse = Mouse(1280, 800)
  tab = mouse.tab
  tab.click("Pause")
  mouse.click_at(position_of(tab, 9) + Vector { x: 10.0 })
  expect tab.texts(css(".tourist h2")) == [World(21, 1).people[9].profile.name]
  expect meeting_point(tab) == Vector { x: 430.0 } and tab.is_visible("Play")
  tab.click("Stop following")
  expect tab.count(css(".tourist, .halo")) == 0
}

test "a tap is on whoever was under it as it landed, wherever they are and however they move" {
  set_time_limit(240s)
  var mouse = Mouse(1280, 800)
  tab = mouse.tab
  wait(4s)
  for who, person in World(21, 1).people {
    if who % 4 == 0 { tab.press("left") }
    wait(200ms)
    mouse.press_on(who)
    wait(400ms)
    tab.pointer_up()
    expect tab.texts(css(".tourist h2")) == [person.profile.name]
    expect meeting_point(tab) == Vector { x: 430.0 }
    tab.click("Stop following")
  }
}

test "a tap on the sidewalk sends the guide there, in a wide window or a tall one" {
  set_time_limit(120s)
  var mouse = Mouse(each(1280, 390), 800)
  there = Vector { x: -400.0, y: -215.0 }
  mouse.click_at(there)
  expect becomes_true(6s, () => position_of(mouse.tab, 0).distance_to(there) < 25.0)
}

test "a tap on the floor sets a meeting point that's clear of the door and the edges" {
  set_time_limit(120s)
  var mouse = Mouse(1280, 800, starts_paused: true)
  tab = mouse.tab
  before = everyone(tab)
  for (tapped, expected) in [
    (Vector { x: -250.0, y: 280.0 }, Vector { x: -360.0, y: 220.0 }),
    (Vector { x: 600.0, y: -100.0 }, Vector { x: 480.0, y: -100.0 }),
  ] {
    mouse.click_at(tapped)
    wait(400ms)
    expect meeting_point(tab) == expected and everyone(tab) == before and tab.is_visible("Play")
  }
}

test "at any size of picture, a tap may be 5 pixels out, and 15 is a drag or a miss" {
  set_time_limit(240s)
  (width, height) = each((320, 480), (568, 280), (1280, 800), (2560, 1440))
  var mouse = Mouse(width, height, frame_rate: 60)
  tab = mouse.tab
  for key in ["b", "p"] { tab.press(key) }
  pixel = pixel_size(tab)

  // The guide stands alone at x = -245, and is 64 cm wide. The rows behind her end by y = 165.
  near = Vector { x: -245.0, y: 32.0 + 5.0 * pixel }
  wide = Vector { x: -379.0, y: 165.0 + 15.0 * pixel }

  // These go across the top of the picture, however it's turned.
  (top, rightward) = (mouse.in_world(on_door), mouse.in_world(Vector { x: pixel }))

  mouse.flick([near, near + rightward * 5.0])
  expect tab.count(css(".tourist")) == 1 and meeting_point(tab) == Vector { x: 430.0 }
  tab.click("Stop following")

  mouse.click_at(wide)
  expect tab.count(css(".tourist")) == 0 and meeting_point(tab).x < 0.0

  mouse.flick([top, top + rightward * 5.0])
  expect tab.attribute("Brake", "aria-pressed") == "true"
  mouse.flick([top, top + rightward * 15.0])
  expect tab.attribute("Brake", "aria-pressed") == "false"
}

test "a right click on someone, on the door or on the floor does nothing" {
  set_time_limit(120s)
  var mouse = Mouse(1280, 800, starts_paused: true)
  tab = mouse.tab
  before = everyone(tab)
  for point in [before[greta], Vector { x: -100.0 }, Vector { x: -250.0, y: 280.0 }] {
    mouse.jump_to(point)
    tab.right_click(css("#stage"))
    wait(400ms)
    expect tab.count(css(".tourist, .grabbing")) == 0 and everyone(tab) == before
    expect meeting_point(tab) == Vector { x: 430.0 } and tab.is_visible("Play")
  }
}

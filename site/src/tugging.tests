// The rules for tugging, on the page. What interrupts a press is in interrupting.tests.
import test_tabs { becomes_true, css, wait }
import ./helpers/mouse { Mouse, open_card }
import ./helpers/playing { ada, bao, greta, gretas_corner, hugo }
import ./helpers/reading {
  bowled_over, door_degrees, grips_lost, is_held, is_nobody_held, meeting_point, numbers_of,
  numbers_shown, people_under, position_of, rpm, story,
}
import ./helpers/twin { Twin }
import ./picking
import ./sim/cast { guide }
import ./sim/space { Vector }

with test_tabs

test "Greta follows the pointer, and once she's let go she gets to the lobby with the rest" {
  set_time_limit(240s)
  (width, height) = each((1280, 800), (320, 568))
  var mouse = Mouse(width, height)
  tab = mouse.tab
  mouse.press_on(greta)
  mouse.jump_to(gretas_corner)
  wait(1s)
  expect position_of(tab, greta).distance_to(gretas_corner) < 40.0 and is_held(tab, greta)
  tab.pointer_up()
  expect is_nobody_held(tab) and tab.count(css(".tourist")) == 0
  expect meeting_point(tab) == Vector { x: 430.0 }
  tab.set_frame_rate(4)
  expect becomes_true(90s, () => numbers_shown(tab, "#inside") == [21])
  expect bowled_over(tab) == 0
}

test "the wall stops Greta, and after her collar slips the drag doesn't turn the door" {
  set_time_limit(120s)
  var mouse = Mouse(1280, 800)
  tab = mouse.tab
  tab.press("b")
  open_card(tab, greta)
  mouse.press_on(greta)
  mouse.glide_to(gretas_corner, 500ms)
  mouse.glide_to(Vector { x: 100.0, y: 252.0 }, 1500ms)
  wait(3s)
  here = position_of(tab, greta)
  expect -30.0 < here.x < -20.0 and is_held(tab, greta) and story(tab) == "Being dragged."
  expect tab.has_text(css(".verdict"), "Sees") and numbers_shown(tab, "#inside") == [0]

  // The band runs from her to the pointer.
  [from_x, from_y, to_x, to_y] = numbers_of(tab, ".elastic", "d") else panic("there's no band")
  expect Vector { x: from_x, y: from_y }.distance_to(here) < 15.0
  expect Vector { x: to_x, y: to_y }.distance_to(Vector { x: 100.0, y: 252.0 }) < 1.0

  mouse.jump_to(Vector { x: 400.0, y: 252.0 })
  wait(900ms)
  expect is_held(tab, greta)
  wait(200ms)
  expect is_nobody_held(tab) and story(tab) == "Making for the lobby."
  for point in [Vector { x: 100.0, y: 100.0 }, Vector { x: -100.0, y: 100.0 }, here] {
    mouse.glide_to(point, 200ms)
    expect is_nobody_held(tab) and tab.count(css(".grabbing")) == 0
  }

  expect door_degrees(tab) == 45.0 and tab.attribute("Brake", "aria-pressed") == "true"
}

test "the band is red only while it's long enough to slip, and Greta is startled all along" {
  set_time_limit(120s)
  var mouse = Mouse(1280, 800, starts_paused: true)
  tab = mouse.tab
  mouse.slide(greta, Vector { x: -100.0, y: 252.0 })
  for key in ["b", "p"] { tab.press(key) }
  mouse.press_on(greta)
  for (x, time, is_red) in [(100.0, 1s, false), (400.0, 500ms, true), (100.0, 1s, false)] {
    mouse.jump_to(Vector { x, y: 252.0 })
    wait(time)
    expect is_held(tab, greta) and -30.0 < position_of(tab, greta).x < -14.0
    expect people_under(tab, "exclamation") == [greta]
    expect tab.count(css(".band.slipping")) == if is_red { 1 } else { 0 }
  }
}

test "Bao goes along with Hugo until he's yanked away, and they find each other again" {
  set_time_limit(120s)
  var mouse = Mouse(1280, 800)
  tab = mouse.tab
  open_card(tab, hugo)
  mouse.press_on(hugo)
  mouse.glide_to(Vector { x: -511.0, y: -232.0 }, 2s)
  expect story(tab) == "Being dragged, holding on to Bao."
  mouse.glide_to(Vector { x: -111.0, y: -232.0 }, 200ms)
  wait(200ms)
  expect story(tab) == "Being dragged." and grips_lost(tab) == 1
  expect position_of(tab, bao).distance_to(position_of(tab, hugo)) > 114.0

  // Meanwhile the door parts other people, and each of the ten pairs is counted once.
  wait(800ms)
  expect grips_lost(tab) == 10 - tab.count(css(".arms"))
  tab.pointer_up()
  expect becomes_true(10s, () => story(tab).ends_with("holding on to Bao."))
}

test "Ada protests at a door that's going at 60 rpm, and goes in once it's braked" {
  set_time_limit(120s)
  var mouse = Mouse(1280, 800)
  tab = mouse.tab
  open_card(tab, ada)
  for _ in 0..4 { tab.press("left") }
  wait(200ms)
  mouse.press_on(ada)
  for x in [-450.0, -380.0, -300.0, -200.0, -100.0, 0.0, 0.0, 0.0, 0.0, 0.0] {
    tab.press("left")
    mouse.glide_to(Vector { x }, 300ms)
    expect rpm(tab) < -50.0 and numbers_shown(tab, "#outside") == [21]
  }

  protests = ["I won't fit!", "Not in there!", "Too narrow! Let go!", "You can't make me!"]
  expect tab.texts(css(".bubble")).any(words => protests.has(words))
  expect tab.has_text(css(".verdict"), "Too narrow.")
  tab.press("b")
  expect becomes_true(2s, () => tab.has_text(css(".verdict"), "Wide enough."))
  expect becomes_true(1s, () => tab.has_text(css(".verdict"), "In compartment"))
  expect is_held(tab, ada)
}

test "the guide can't budge a braked door, and turns it her way once the brake is off" {
  set_time_limit(120s)
  var mouse = Mouse(1280, 800)
  (tab, sign) = (mouse.tab, each(1.0, -1.0))
  tab.press("b")
  open_card(tab, guide)
  mouse.press_on(guide)
  mouse.glide_to(Vector { x: -140.0 }, 500ms)
  mouse.glide_to(Vector { x: -60.0, y: -150.0 * sign }, 500ms)
  wait(2s)
  expect tab.texts(css(".verdict")) == ["In compartment C."]
  expect door_degrees(tab) == 45.0 and tab.attribute("Brake", "aria-pressed") == "true"
  tab.press("b")
  wait(500ms)
  expect rpm(tab) * sign > 2.0 and is_held(tab, guide)
  expect meeting_point(tab) == Vector { x: 430.0 }
}

test "during a pause, a press on the guide never holds the door, even inside the drum" {
  set_time_limit(120s)
  var mouse = Mouse(320, 568)
  (tab, x, is_drag) = (mouse.tab, each(-197.0, -203.0, -245.0), each(false, true))
  tab.press("p")
  mouse.press_at(Vector { x })
  wait(1s)
  expect is_nobody_held(tab) and tab.is_visible("Play")
  if is_drag { mouse.jump_to(Vector { x, y: 60.0 }) }
  expect tab.count(css(".grabbing")) == 0 and tab.is_visible("Play")
  expect (position_of(tab, guide).y > 50.0) == is_drag and is_nobody_held(tab)
  tab.pointer_up()
  expect tab.texts(css(".tourist h2")).size == if is_drag { 0 } else { 1 }
}

test "during play, a drag on the guide is a tug only if it starts outside the drum" {
  set_time_limit(120s)
  var mouse = Mouse(320, 568)
  (tab, x) = (mouse.tab, each(-197.0, -203.0, -245.0))
  mouse.press_at(Vector { x })
  mouse.jump_to(Vector { x, y: 60.0 })
  expect is_held(tab, guide) == (x < -200.0) and tab.count(css(".sliding")) == 0
  expect tab.count(css(".grabbing")) == if x > -200.0 { 1 } else { 0 }
}

test "a drag from outside the drum that picks a rider still turns the door" {
  set_time_limit(120s)
  var both = Twin(1280, 800)
  while both.scene.people[guide].place is :floor(_) { both.play(1) }
  start = both.spot_of(guide).with_length(203.0)
  expect picking.person_at(both.scene.people, start, 0.0) == guide
  both.mouse.press_at(start)
  both.mouse.jump_to(start + Vector { y: 40.0 })
  expect both.tab.count(css(".grabbing")) == 1 and is_nobody_held(both.tab)
}

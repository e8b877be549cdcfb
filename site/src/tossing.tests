// The rules for tossing, on the page. What interrupts a press is in interrupting.tests.
import test_tabs { BrowserTab, css, open_tab, wait }
import ./helpers/mouse { Mouse, open_card }
import ./helpers/picture { laid_out }
import ./helpers/playing { greta, run_for }
import ./helpers/reading { bowled_over, numbers_of, position_of, story }
import ./sim/cast { guide }
import ./sim/space { Vector }
import ./sim/world { World }

with test_tabs

test "T tosses Greta into the group, and the tally counts the people whom she makes dizzy" {
  set_time_limit(120s)
  tab = open_tab("/")
  tab.set_frame_rate(10)
  tab.press("p")
  open_card(tab, greta)
  tab.press("t")
  expect story(tab) == "Tumbling along." and tab.is_visible("Pause")
  wait(1200ms)
  expect story(tab) != "Tumbling along." and position_of(tab, greta).x > -300.0
  expect bowled_over(tab) > 3 and bowled_over(tab) == tab.count(css(".mood-dizzy"))

  var scene = World(21, 1)
  expect scene.toss_toward_axle(greta)
  run_for(edit scene, 2)
  wait(2s)
  expect bowled_over(tab) == scene.tally.bowled_over and tab.count(css(".mood-dizzy")) == 0
}

test "T does nothing with no card open, or for someone who's riding or held" {
  set_time_limit(120s)
  var mouse = Mouse(1280, 800)
  tab = mouse.tab
  for key in ["p", "t"] { tab.press(key) }
  expect tab.is_visible("Play") and tab.count(css(".mood-startled")) == 0

  open_card(tab, guide)
  tab.press("p")
  mouse.press_on(guide)
  mouse.glide_to(Vector { x: -245.0, y: 60.0 }, 100ms)
  wait(500ms)
  tab.press("t")
  wait(200ms)
  expect story(tab) == "Being dragged." and position_of(tab, guide).x < -230.0

  tab.pointer_up()
  wait(1s)
  expect tab.has_text(css(".verdict"), "In compartment")
  for key in ["p", "t"] { tab.press(key) }
  expect tab.is_visible("Play") and tab.count(css(".mood-startled")) == 0
}

test "Greta tumbles back if she's released in the tick when she gets to the end of the street" {
  set_time_limit(120s)
  var mouse = Mouse(1280, 800, starts_paused: true)
  tab = mouse.tab
  mouse.slide(greta, Vector { x: -250.0, y: 240.0 })
  open_card(tab, greta)
  tab.set_frame_rate(120)
  tab.press("p")
  mouse.press_on(greta)
  mouse.jump_to(Vector { x: -610.0, y: 240.0 })
  while position_of(tab, greta).x >= -540.0 { wait(4ms) }
  tab.pointer_up()
  wait(333ms)
  expect story(tab) == "Tumbling along." and position_of(tab, greta).x > -445.0
}

fn check_everyone_is_in_view(tab: BrowserTab) {
  view_box = numbers_of(tab, "#stage", "viewBox")
  for [low, high] in laid_out(tab, ".body") {
    middle = (low + high) / 2.0
    expect middle.x.abs() < view_box[2] / 2.0 and middle.y.abs() < view_box[3] / 2.0
  }
}

test "a cruise that's rammed into a corner, and tossed at each edge, stays in the picture" {
  set_time_limit(240s)
  (width, height) = each((1280, 800), (390, 800))
  var mouse = Mouse(width, height)
  tab = mouse.tab
  for label in ["New group", "A cruise of 33"] { tab.click(label) }
  tab.press("b")
  mouse.press_on(guide)
  mouse.jump_to(Vector { x: -480.0, y: 230.0 })
  wait(3s)
  mouse.jump_to(Vector { x: -300.0, y: -100.0 })
  wait(500ms)

  // A test's pointer can't leave the window, so rough.tests goes further out than these.
  aims = [(-610.0, 360.0), (-610.0, -360.0), (-300.0, 360.0), (-300.0, -360.0), (610.0, 300.0)]
  for n, (x, y) in aims {
    if n > 0 { mouse.press_on(n * 8) }
    mouse.jump_to(Vector { x, y })
    for tenth in 0..6 {
      wait(100ms)
      if tenth == if n == 0 { 5 } else { 1 } { tab.pointer_up() }
      check_everyone_is_in_view(tab)
    }
  }

  expect bowled_over(tab) > 0
}

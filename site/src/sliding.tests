// The rules for sliding, on the page. What interrupts a press is in interrupting.tests.
import test_tabs { BrowserTab, becomes_true, css, wait }
import ./helpers/mouse { Mouse, open_card }
import ./helpers/playing { ada, bao, greta, gretas_corner, hugo, hugos_corner, hugos_start, in_c }
import ./helpers/reading {
  all_but, bowled_over, door_degrees, everyone, grips_lost, is_at, numbers_shown, people_under,
  position_of, story,
}
import ./sim/cast
import ./sim/space { Vector }

with test_tabs

fn figures(tab: BrowserTab) -> List<Text> { tab.texts(css("header dd, .speed")) }
fn headcount(tab: BrowserTab) -> List<Int> { numbers_shown(tab, "#outside, .riders b, #inside") }

test "Greta follows the pointer at once with no band, and all else stays as it was" {
  set_time_limit(120s)
  (width, height) = each((1280, 800), (320, 568))
  var mouse = Mouse(width, height, starts_paused: true)
  tab = mouse.tab
  (others, shown) = (all_but(tab, greta), figures(tab))
  mouse.press_on(greta)
  mouse.jump_to(gretas_corner)
  expect is_at(tab, greta, gretas_corner) and tab.count(css(".band")) == 0
  expect tab.count(css(".sliding")) == 1
  tab.pointer_up()
  wait(1s)
  expect is_at(tab, greta, gretas_corner) and tab.is_visible("Play")
  expect tab.count(css(".tourist, .sliding")) == 0
  expect all_but(tab, greta) == others and figures(tab) == shown and door_degrees(tab) == 45.0
}

test "Greta stays where she's whipped to, and sets off at a walk" {
  set_time_limit(120s)
  var mouse = Mouse(1280, 800, starts_paused: true)
  (tab, end) = (mouse.tab, gretas_corner + Vector { x: 300.0 })
  mouse.slide(greta, gretas_corner)
  mouse.press_on(greta)
  mouse.glide_to(end, 100ms)
  tab.pointer_up()
  wait(500ms)
  expect is_at(tab, greta, end)
  tab.press("p")
  wait(500ms)
  expect 10.0 < position_of(tab, greta).distance_to(end) < 60.0
  wait(2s)
  expect bowled_over(tab) == 0
}

test "Hugo's grip breaks during the pause, Bao stays put, and they then find each other" {
  set_time_limit(120s)
  var mouse = Mouse(1280, 800, starts_paused: true)
  tab = mouse.tab
  (start, others) = (position_of(tab, hugo), all_but(tab, hugo))
  open_card(tab, hugo)
  mouse.press_on(hugo)
  mouse.glide_to(start - Vector { y: 20.0 }, 100ms)
  expect is_at(tab, hugo, start - Vector { y: 20.0 })
  expect story(tab).ends_with("holding on to Bao.") and grips_lost(tab) == 0
  mouse.glide_to(start - Vector { y: 120.0 }, 1s)
  expect story(tab) == "Looking for Bao." and grips_lost(tab) == 1 and tab.is_visible("Play")
  expect position_of(tab, bao) == others[bao] and tab.count(css(".arms")) == 9
  tab.pointer_up()
  tab.press("p")
  expect becomes_true(10s, () => story(tab).ends_with("holding on to Bao."))
}

test "Hugo and Bao have question marks once they're parted, and hearts as they're reunited" {
  set_time_limit(120s)
  var mouse = Mouse(1280, 800, starts_paused: true)
  tab = mouse.tab
  mouse.slide(hugo, hugos_corner)
  expect grips_lost(tab) == 1 and people_under(tab, "question") == [bao, hugo]
  mouse.slide(hugo, hugos_start)
  tab.press("p")
  expect becomes_true(2s, () => numbers_shown(tab, ".mishaps dd")[1] == 1)
  expect people_under(tab, "heart") == [bao, hugo] and people_under(tab, "question").is_empty()
}

test "Hugo is slid through the crowd into Greta's line, and T bowls him over" {
  set_time_limit(120s)
  var mouse = Mouse(1280, 800, starts_paused: true)
  (tab, in_line) = (mouse.tab, gretas_corner - gretas_corner.with_length(80.0))
  mouse.slide(greta, gretas_corner)
  others = all_but(tab, hugo)
  mouse.slide(hugo, in_line)
  expect is_at(tab, hugo, in_line) and all_but(tab, hugo) == others
  open_card(tab, greta)
  tab.press("t")
  wait(200ms)
  expect tab.is_visible("Pause") and bowled_over(tab) >= 1
  expect tab.count(css("#person-{hugo} .mood-dizzy")) == 1
}

test "Greta is dropped on Ada, they squash apart, and the whole group gets to the lobby" {
  set_time_limit(240s)
  var mouse = Mouse(1280, 800, starts_paused: true)
  tab = mouse.tab
  adas = position_of(tab, ada)
  mouse.slide(greta, adas)
  expect is_at(tab, greta, adas) and position_of(tab, ada) == adas
  tab.press("p")
  expect becomes_true(2s, () => position_of(tab, greta).distance_to(position_of(tab, ada)) > 30.0)
  tab.set_frame_rate(4)
  expect becomes_true(90s, () => numbers_shown(tab, "#inside") == [21])
  expect bowled_over(tab) == 0
}

test "a drag right across the door leaves Greta in the compartment that she went into" {
  set_time_limit(120s)
  var mouse = Mouse(1280, 800, starts_paused: true)
  tab = mouse.tab
  open_card(tab, greta)
  mouse.press_on(greta)
  mouse.glide_to(Vector { x: -120.0 }, 300ms)
  expect is_at(tab, greta, Vector { x: -120.0 })
  mouse.glide_to(Vector { x: 400.0 }, 500ms)
  expect tab.texts(css(".verdict")) == ["In compartment C."] and door_degrees(tab) == 45.0
  expect headcount(tab) == [20, 0, 0, 1, 0, 0]
  mouse.glide_to(gretas_corner, 500ms)
  expect is_at(tab, greta, gretas_corner) and tab.is_visible("Play")
}

test "T does nothing to someone who's being slid, and the keys that leave the pause on don't let go" {
  set_time_limit(120s)
  var mouse = Mouse(1280, 800, starts_paused: true)
  tab = mouse.tab
  open_card(tab, greta)
  mouse.press_on(greta)
  mouse.jump_to(gretas_corner)
  for key in ["t", "b", "g", "s"] { tab.press(key) }
  expect tab.is_visible("Play") and story(tab) != "Tumbling along."
  mouse.jump_to(Vector { x: -300.0, y: 252.0 })
  expect is_at(tab, greta, Vector { x: -300.0, y: 252.0 })
  tab.pointer_up()
  tab.press("t")
  expect tab.is_visible("Pause") and story(tab) == "Tumbling along."
}

test "Greta is left in compartment C, and a new drag slides her out again" {
  set_time_limit(120s)
  (width, height) = each((1280, 800), (320, 568))
  var mouse = Mouse(width, height, starts_paused: true)
  (tab, street) = (mouse.tab, Vector { x: -300.0, y: 250.0 })
  others = all_but(tab, greta)
  mouse.slide(greta, in_c)
  expect headcount(tab) == [20, 0, 0, 1, 0, 0]
  mouse.slide(greta, street)
  expect is_at(tab, greta, street) and headcount(tab) == [21, 0, 0, 0, 0, 0]
  expect tab.is_visible("Play") and door_degrees(tab) == 45.0 and all_but(tab, greta) == others
}

test "a long press on Greta in C opens her card, a drag keeps her there, and the bare door turns" {
  set_time_limit(120s)
  var mouse = Mouse(1280, 800, starts_paused: true)
  tab = mouse.tab
  mouse.slide(greta, in_c)
  mouse.press_on(greta)
  wait(1s)
  expect tab.count(css(".grabbing")) == 0
  tab.pointer_up()
  expect tab.texts(css(".tourist h2")) == ["Greta"] and tab.is_visible("Play")
  mouse.slide(greta, Vector { x: 400.0 })
  expect headcount(tab) == [20, 0, 0, 1, 0, 0] and position_of(tab, greta).x > -30.0
  expect tab.is_visible("Play") and door_degrees(tab) == 45.0
  mouse.press_at(Vector { x: 130.0 })
  mouse.glide_to(Vector { x: 110.0, y: 70.0 }, 400ms)
  expect tab.is_visible("Pause") and door_degrees(tab) > 55.0
}

// The arrow is 170 cm from the axle, and runs 32 degrees each way from north.
fn is_near_arrow(here: Vector) -> Bool {
  150.0 < here.length() < 190.0 and here.bearing().abs() < 0.5
}

test "a drag on someone who's under the hint's arrow slides them" {
  set_time_limit(120s)
  var mouse = Mouse(1280, 800)
  tab = mouse.tab

  // Left alone, the group shoves the door round, and the hint stays.
  expect becomes_true(30s, () => everyone(tab).any(is_near_arrow))
  tab.press("p")
  who = everyone(tab).find_where(is_near_arrow) else panic("they've gone")
  (start, others, angle) = (position_of(tab, who), all_but(tab, who), door_degrees(tab))
  mouse.press_at(start.with_length(170.0))
  mouse.glide_to(start.with_length(80.0), 200ms)
  tab.pointer_up()
  expect is_at(tab, who, start.with_length(80.0)) and all_but(tab, who) == others
  expect tab.is_visible("Play") and door_degrees(tab) == angle and tab.count(css("g.hint")) == 1
}

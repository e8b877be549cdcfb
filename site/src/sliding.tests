// The ticket's cases and the other rules for sliding, on the page.
import test_tabs { BrowserTab, becomes_true, css, wait }
import ./helpers/mouse { Mouse, open_card }
import ./helpers/playing {
  ada, bao, greta, gretas_corner, gretas_start, hugo, hugos_corner, hugos_start, in_c,
}
import ./helpers/reading {
  bowled_over, door_degrees, everyone, grips_lost, meeting_point, numbers_shown, people_under,
  position_of, rpm, story,
}
import ./sim/cast { guide }
import ./sim/space { Vector }

with test_tabs

fn is_at(tab: BrowserTab, who: Int, point: Vector) -> Bool {
  position_of(tab, who).distance_to(point) < 2.0
}

fn all_but(tab: BrowserTab, slid: Int) -> List<Vector> {
  List.filled_by(21, who => who).filter(who => who != slid).map(who => position_of(tab, who))
}

fn figures(tab: BrowserTab) -> List<Text> { tab.texts(css("header dd, .speed")) }
fn headcount(tab: BrowserTab) -> List<Int> { numbers_shown(tab, "#outside, .riders b, #inside") }

test "Greta follows the pointer at once with no band, and all else stays as it was" {
  set_time_limit(120s)
  (width, height) = each((1280, 800), (320, 568))
  var mouse = Mouse(width, height, starts_paused: true)
  tab = mouse.tab
  (others, shown) = (all_but(tab, greta), figures(tab))
  mouse.press_on(greta)
  mouse.jump_to(gretas_corner)
  expect is_at(tab, greta, gretas_corner) and tab.count(css(".band")) == 0
  expect tab.count(css(".sliding")) == 1
  tab.pointer_up()
  wait(1s)
  expect is_at(tab, greta, gretas_corner) and tab.is_visible("Play")
  expect tab.count(css(".tourist, .sliding")) == 0
  expect all_but(tab, greta) == others and figures(tab) == shown and door_degrees(tab) == 45.0
}

test "Greta stays where she's whipped to, and sets off at a walk" {
  set_time_limit(120s)
  var mouse = Mouse(1280, 800, starts_paused: true)
  (tab, end) = (mouse.tab, gretas_corner + Vector { x: 300.0 })
  mouse.slide(greta, gretas_corner)
  mouse.press_on(greta)
  mouse.glide_to(end, 100ms)
  tab.pointer_up()
  wait(500ms)
  expect is_at(tab, greta, end)
  tab.press("p")
  wait(500ms)
  expect 10.0 < position_of(tab, greta).distance_to(end) < 60.0
  wait(2s)
  expect bowled_over(tab) == 0
}

test "Hugo's grip breaks during the pause, Bao stays put, and they then find each other" {
  set_time_limit(120s)
  var mouse = Mouse(1280, 800, starts_paused: true)
  tab = mouse.tab
  (start, others) = (position_of(tab, hugo), all_but(tab, hugo))
  open_card(tab, hugo)
  mouse.press_on(hugo)
  mouse.glide_to(start - Vector { y: 20.0 }, 100ms)
  expect is_at(tab, hugo, start - Vector { y: 20.0 })
  expect story(tab).ends_with("holding on to Bao.") and grips_lost(tab) == 0
  mouse.glide_to(start - Vector { y: 120.0 }, 1s)
  expect story(tab) == "Looking for Bao." and grips_lost(tab) == 1 and tab.is_visible("Play")
  expect position_of(tab, bao) == others[bao] and tab.count(css(".arms")) == 9
  tab.pointer_up()
  tab.press("p")
  expect becomes_true(10s, () => story(tab).ends_with("holding on to Bao."))
}

test "Hugo and Bao have question marks once they're parted, and hearts as they're reunited" {
  set_time_limit(120s)
  var mouse = Mouse(1280, 800, starts_paused: true)
  tab = mouse.tab
  mouse.slide(hugo, hugos_corner)
  expect grips_lost(tab) == 1 and people_under(tab, "question") == [bao, hugo]
  mouse.slide(hugo, hugos_start)
  tab.press("p")
  expect becomes_true(2s, () => numbers_shown(tab, ".mishaps dd")[1] == 1)
  expect people_under(tab, "heart") == [bao, hugo] and people_under(tab, "question").is_empty()
}

test "Hugo is slid through the crowd into Greta's line, and T bowls him over" {
  set_time_limit(120s)
  var mouse = Mouse(1280, 800, starts_paused: true)
  (tab, in_line) = (mouse.tab, gretas_corner - gretas_corner.with_length(80.0))
  mouse.slide(greta, gretas_corner)
  others = all_but(tab, hugo)
  mouse.slide(hugo, in_line)
  expect is_at(tab, hugo, in_line) and all_but(tab, hugo) == others
  open_card(tab, greta)
  tab.press("t")
  wait(200ms)
  expect tab.is_visible("Pause") and bowled_over(tab) >= 1
  expect tab.count(css("#person-{hugo} .mood-dizzy")) == 1
}

test "Greta is dropped on Ada, they squash apart, and the whole group gets to the lobby" {
  set_time_limit(240s)
  var mouse = Mouse(1280, 800, starts_paused: true)
  tab = mouse.tab
  adas = position_of(tab, ada)
  mouse.slide(greta, adas)
  expect is_at(tab, greta, adas) and position_of(tab, ada) == adas
  tab.press("p")
  expect becomes_true(2s, () => position_of(tab, greta).distance_to(position_of(tab, ada)) > 30.0)
  tab.set_frame_rate(4)
  expect becomes_true(90s, () => numbers_shown(tab, "#inside") == [21])
  expect bowled_over(tab) == 0
}

test "P lets go of the guide where she is, the rest of that drag does nothing, and the next tugs" {
  set_time_limit(120s)
  var mouse = Mouse(1280, 800, starts_paused: true)
  (tab, there) = (mouse.tab, Vector { x: -245.0, y: 150.0 })
  mouse.press_on(guide)
  mouse.glide_to(there, 300ms)
  tab.press("p")
  expect is_at(tab, guide, there) and tab.is_visible("Pause")
  for point in [Vector { x: -500.0, y: 260.0 }, Vector { x: -100.0 }, Vector { y: -100.0 }] {
    mouse.glide_to(point, 100ms)
    expect position_of(tab, guide).distance_to(there) < 45.0 and door_degrees(tab) == 45.0
    expect tab.count(css(".band, .grabbing, .sliding")) == 0
  }

  tab.pointer_up()
  expect meeting_point(tab) == Vector { x: 430.0 }
  mouse.press_on(greta)
  mouse.jump_to(gretas_corner)
  expect tab.count(css(".band")) == 1 and not is_at(tab, greta, gretas_corner)
}

test "a drag right across the door leaves Greta in the compartment that she went into" {
  set_time_limit(120s)
  var mouse = Mouse(1280, 800, starts_paused: true)
  tab = mouse.tab
  open_card(tab, greta)
  mouse.press_on(greta)
  mouse.glide_to(Vector { x: -120.0 }, 300ms)
  expect is_at(tab, greta, Vector { x: -120.0 })
  mouse.glide_to(Vector { x: 400.0 }, 500ms)
  expect tab.texts(css(".verdict")) == ["In compartment C."] and door_degrees(tab) == 45.0
  expect headcount(tab) == [20, 0, 0, 1, 0, 0]
  mouse.glide_to(gretas_corner, 500ms)
  expect is_at(tab, greta, gretas_corner) and tab.is_visible("Play")
}

test "T does nothing to someone who's being slid, and the keys that leave the pause on don't let go" {
  set_time_limit(120s)
  var mouse = Mouse(1280, 800, starts_paused: true)
  tab = mouse.tab
  open_card(tab, greta)
  mouse.press_on(greta)
  mouse.jump_to(gretas_corner)
  for key in ["t", "b", "g", "s"] { tab.press(key) }
  expect tab.is_visible("Play") and story(tab) != "Tumbling along."
  mouse.jump_to(Vector { x: -300.0, y: 252.0 })
  expect is_at(tab, greta, Vector { x: -300.0, y: 252.0 })
  tab.pointer_up()
  tab.press("t")
  expect tab.is_visible("Pause") and story(tab) == "Tumbling along."
}

type Ending = play | fling | reverse | toss_another | resize | help | hide | context_menu

test "whatever ends the pause or interrupts a tug lets go, and a new pause doesn't take hold again" {
  set_time_limit(240s)
  var mouse = Mouse(1280, 800, starts_paused: true)
  (tab, ending) = (mouse.tab, each(Ending.all))
  mouse.press_on(greta)
  mouse.jump_to(gretas_corner)
  match ending {
    :play => tab.press_in("Play", "enter")
    :fling => tab.press("left")
    :reverse => tab.press("r")
    :toss_another => for key in ["m", "t"] { tab.press(key) }
    :resize => tab.resize(1200, 800)
    :help => for key in ["?", "escape"] { tab.press(key) }
    :hide => {
      tab.hide()
      tab.show()
    }
    :context_menu => tab.fire_event(css("#stage"), "contextmenu")
  }

  ends_pause = ending is :play | :fling | :reverse | :toss_another
  expect tab.is_visible("Pause") == ends_pause
  mouse.jump_to(Vector { x: -300.0, y: 252.0 })
  expect tab.count(css(".band, .grabbing, .sliding")) == 0
  if ends_pause { tab.press("p") }
  mouse.glide_to(Vector { x: -100.0, y: 100.0 }, 100ms)
  tab.pointer_up()
  expect is_at(tab, greta, gretas_corner) and tab.is_visible("Play")
}

test "a new group lets go, and the rest of that drag slides none of them" {
  set_time_limit(120s)
  var mouse = Mouse(1280, 800, starts_paused: true)
  tab = mouse.tab
  mouse.press_on(each(guide, hugo))
  mouse.jump_to(gretas_corner)
  for label in ["New group", "A minibus of 9"] { tab.press_in(label, "enter") }
  places = List.filled_by(9, who => position_of(tab, who))
  mouse.glide_to(Vector { x: -300.0, y: 252.0 }, 100ms)
  expect List.filled_by(9, who => position_of(tab, who)) == places and tab.is_visible("Play")
}

test "a finger can slide, a second one changes nothing, and a canceled touch lets go" {
  set_time_limit(120s)
  mouse = Mouse(1280, 800, starts_paused: true)
  tab = mouse.tab
  others = all_but(tab, greta)
  mouse.put_finger_at(gretas_start)
  mouse.move_finger_to(Vector { x: -511.0, y: 200.0 })
  mouse.put_finger_at(Vector { x: -100.0, y: 0.0 }, finger: 2)
  mouse.move_finger_to(Vector { x: -100.0, y: -80.0 }, finger: 2)
  tab.finger_up(finger: 2)
  mouse.move_finger_to(gretas_corner)
  tab.cancel_touch()
  expect is_at(tab, greta, gretas_corner) and tab.count(css(".sliding")) == 0
  expect all_but(tab, greta) == others and door_degrees(tab) == 45.0 and tab.is_visible("Play")
}

test "Greta is left in compartment C, and a new drag slides her out again" {
  set_time_limit(120s)
  (width, height) = each((1280, 800), (320, 568))
  var mouse = Mouse(width, height, starts_paused: true)
  (tab, street) = (mouse.tab, Vector { x: -300.0, y: 250.0 })
  others = all_but(tab, greta)
  mouse.slide(greta, in_c)
  expect headcount(tab) == [20, 0, 0, 1, 0, 0]
  mouse.slide(greta, street)
  expect is_at(tab, greta, street) and headcount(tab) == [21, 0, 0, 0, 0, 0]
  expect tab.is_visible("Play") and door_degrees(tab) == 45.0 and all_but(tab, greta) == others
}

test "a long press on Greta in C opens her card, a drag keeps her there, and the bare door turns" {
  set_time_limit(120s)
  var mouse = Mouse(1280, 800, starts_paused: true)
  tab = mouse.tab
  mouse.slide(greta, in_c)
  mouse.press_on(greta)
  wait(1s)
  expect tab.count(css(".grabbing")) == 0
  tab.pointer_up()
  expect tab.texts(css(".tourist h2")) == ["Greta"] and tab.is_visible("Play")
  mouse.slide(greta, Vector { x: 400.0 })
  expect headcount(tab) == [20, 0, 0, 1, 0, 0] and position_of(tab, greta).x > -30.0
  expect tab.is_visible("Play") and door_degrees(tab) == 45.0
  mouse.press_at(Vector { x: 130.0 })
  mouse.glide_to(Vector { x: 110.0, y: 70.0 }, 400ms)
  expect tab.is_visible("Pause") and door_degrees(tab) > 55.0
}

// The arrow is 170 cm from the axle, and runs 32 degrees each way from north.
fn is_near_arrow(here: Vector) -> Bool {
  150.0 < here.length() < 190.0 and here.bearing().abs() < 0.5
}

test "a drag on someone who's under the hint's arrow slides them" {
  set_time_limit(120s)
  var mouse = Mouse(1280, 800)
  tab = mouse.tab

  // Left alone, the group shoves the door round, and the hint stays.
  expect becomes_true(30s, () => everyone(tab).any(is_near_arrow))
  tab.press("p")
  who = everyone(tab).find_where(is_near_arrow) else panic("they've gone")
  (start, others, angle) = (position_of(tab, who), all_but(tab, who), door_degrees(tab))
  mouse.press_at(start.with_length(170.0))
  mouse.glide_to(start.with_length(80.0), 200ms)
  tab.pointer_up()
  expect is_at(tab, who, start.with_length(80.0)) and all_but(tab, who) == others
  expect tab.is_visible("Play") and door_degrees(tab) == angle and tab.count(css("g.hint")) == 1
}

// What a press on a rider has done, during play, by the time that the pause begins.
type Start = not_yet | landed | held | dragged

test "however a press on a rider began, it leaves the door and the rest alone during a pause" {
  set_time_limit(240s)
  var mouse = Mouse(1280, 800, starts_paused: true)
  (tab, start, is_drag) = (mouse.tab, each(Start.all), each(false, true))
  mouse.slide(greta, in_c)
  if start != :not_yet { tab.press("p") }
  mouse.press_on(greta)
  if start == :held { wait(300ms) }
  if start == :dragged { mouse.jump_to(Vector { x: -110.0, y: 20.0 }) }
  expect tab.count(css(".grabbing")) == if start is :held | :dragged { 1 } else { 0 }
  if start != :not_yet { tab.press("p") }

  (hers, others, angle) = (position_of(tab, greta), all_but(tab, greta), door_degrees(tab))
  wait(1s)
  if is_drag { mouse.glide_to(gretas_corner, 200ms) }
  expect tab.count(css(".grabbing, .band")) == 0
  tab.pointer_up()
  expect tab.is_visible("Play") and door_degrees(tab) == angle and all_but(tab, greta) == others
  expect is_at(tab, greta, if is_drag and start != :dragged { gretas_corner } else { hers })
  expect tab.count(css(".tourist")) == if is_drag or start == :dragged { 0 } else { 1 }
}

test "once play goes on, a press that has kept still on a rider has the door, and not their collar" {
  set_time_limit(120s)
  var mouse = Mouse(1280, 800, starts_paused: true)
  tab = mouse.tab
  mouse.slide(greta, in_c)
  mouse.press_on(greta)
  wait(1s)
  tab.press("p")
  if each(false, true) {
    wait(300ms)
    expect tab.count(css(".grabbing")) == 1
  }

  mouse.glide_to(Vector { x: -100.0, y: -60.0 }, 200ms)
  expect tab.count(css(".grabbing")) == 1 and tab.count(css(".band")) == 0 and rpm(tab) > 2.0
}

test "a drag on a rider whose group has left since the press doesn't end the pause" {
  set_time_limit(120s)
  var mouse = Mouse(1280, 800, starts_paused: true)
  tab = mouse.tab
  mouse.slide(greta, in_c)
  mouse.press_on(greta)
  for label in ["New group", "A coach of 21"] { tab.press_in(label, "enter") }
  places = everyone(tab)
  wait(1s)
  mouse.glide_to(Vector { y: -110.0 }, 200ms)
  expect tab.is_visible("Play") and tab.count(css(".grabbing")) == 0 and everyone(tab) == places
}

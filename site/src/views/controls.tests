import test_tabs { css, open_tab, wait }
import ../helpers/mouse { Mouse }
import ../helpers/playing { hugo, hugos_corner }
import ../helpers/reading {
  door_degrees, grips_lost, meeting_point, numbers_shown, position_of, rpm,
}
import ../helpers/twin { Twin }
import ../rules/plan
import ../sim/space { Vector }
import ../sim/tour { Tour }

with test_tabs

test "a fling turns the wings the way that it says, at the speed that's shown" {
  tab = open_tab("/")
  expect tab.texts(css(".speed")) == ["0.0 rpm still"]
  tab.click("Fling clockwise")
  wait(200ms)
  expect 14.0 < rpm(tab) <= 15.0

  // One rpm is 0.3 degrees in 50 ms. The speed drops when a wing meets the guide.
  var expected = door_degrees(tab)
  for _ in 0..10 {
    expected += rpm(tab) * 0.3
    wait(50ms)
  }

  expect door_degrees(tab).is_near(expected, 2.0)
}

test "the door can be reversed and braked, and a fling takes the brake off" {
  tab = open_tab("/")
  tab.click("Fling counterclockwise")
  wait(200ms)
  expect rpm(tab) < -14.0
  tab.click("Reverse")
  wait(300ms)
  expect rpm(tab) > 13.0
  tab.click("Brake")
  wait(300ms)
  expect rpm(tab) == 0.0 and tab.attribute("Brake", "aria-pressed") == "true"
  tab.click("Fling clockwise")
  expect tab.attribute("Brake", "aria-pressed") == "false"
}

test "Reverse ends a pause, and sets a still door going clockwise" {
  set_time_limit(120s)
  tab = Mouse(1280, 800, starts_paused: true).tab
  tab.press("r")
  wait(200ms)
  expect tab.is_visible("Pause") and 5.0 < rpm(tab) < 6.0
}

test "the keys do what the buttons do" {
  tab = open_tab("/")
  for (key, expected) in [("left", -15.0), ("right", 15.0), ("r", -14.0), ("b", 0.0)] {
    tab.press(key)
    wait(250ms)
    expect rpm(tab).is_near(expected, 1.0)
  }
}

test "the guide can be sent out again, and the group turns back with her" {
  set_time_limit(120s)
  tab = open_tab("/")
  tab.set_frame_rate(10)
  wait(7s)
  expect position_of(tab, 0).x > 200.0
  tab.click("Send guide out")
  expect meeting_point(tab) == Vector { x: -430.0 }
  expect test_tabs.becomes_true(40s, () => tab.texts(css("#outside")) == ["21"])
  expect tab.is_visible("Send guide in")
  tab.press("g")
  expect meeting_point(tab) == Vector { x: 430.0 }
}

test "a pause stops everything and isn't made up afterward, and a fling ends it" {
  tab = open_tab("/")
  tab.click("Pause")
  start = position_of(tab, 0)
  wait(30s)
  expect position_of(tab, 0) == start
  tab.click("Play")
  wait(200ms)
  expect 1.0 < position_of(tab, 0).distance_to(start) < 30.0

  tab.press("p")
  expect tab.is_visible("Play")
  tab.click("Fling clockwise")
  expect tab.is_visible("Pause")
}

test "the page starts paused for someone who wants less motion" {
  set_time_limit(120s)
  expect Mouse(1280, 800, starts_paused: true).tab.is_visible("Play")
}

test "a new group has the size that its button says, and starts afresh" {
  set_time_limit(120s)
  tab = open_tab("/")
  tab.set_frame_rate(10)
  for (label, size) in [("A cruise of 33", 33), ("A minibus of 9", 9), ("A coach of 21", 21)] {
    wait(4s)
    tab.click("New group")
    tab.click(label)
    expect tab.count(css(".person")) == size
    expect numbers_shown(tab, "#outside, #total, .mishaps dd") == [size, size, 0, 0, 0, 0]
  }
}

test "a new group resets the tallies, the door and the brake, but not the pause or the hint" {
  set_time_limit(120s)
  var mouse = Mouse(1280, 800, starts_paused: true)
  tab = mouse.tab
  expect tab.count(css(".hint")) == 2
  for (key, time) in [("right", 500ms), ("b", 1s)] {
    tab.press(key)
    wait(time)
  }

  tab.press("p")
  mouse.slide(hugo, hugos_corner)
  expect grips_lost(tab) == 1 and door_degrees(tab) != 45.0
  for label in ["New group", "A minibus of 9"] { tab.click(label) }
  expect numbers_shown(tab, "#outside, .mishaps dd") == [9, 0, 0, 0, 0]
  expect door_degrees(tab) == 45.0 and tab.attribute("Brake", "aria-pressed") == "false"
  expect tab.is_visible("Play") and tab.count(css(".hint")) == 0
}

test "the help lists the keys, which do nothing until it's closed" {
  tab = open_tab("/")
  tab.click("Help")
  expect tab.has_text(css("dialog"), "Reverse the door")
  topics = ["by the collar", "bowled over", "hang on", "slides them", "Toss whoever's card is open"]
  for words in topics { expect tab.has_text(css("dialog"), words) }
  expect tab.has_text(css("dialog"), "and the pause goes on. They stand still where you let go")

  tab.press("b")
  tab.click("Back to the door")
  expect tab.count(css("dialog")) == 0 and tab.attribute("Brake", "aria-pressed") == "false"
}

test "holding a key down doesn't flip the brake on and off, but does keep flinging" {
  tab = open_tab("/")
  tab.key_down("b")
  tab.key_repeat("b")
  tab.key_up("b")
  expect tab.attribute("Brake", "aria-pressed") == "true"
  tab.key_down("right")
  tab.key_repeat("right")
  wait(250ms)
  expect rpm(tab).is_near(30.0, 1.0)
}

test "a key moves the guide to another spot on her side" {
  tab = open_tab("/")
  tab.press("s")
  expect meeting_point(tab) == Vector { x: 430.0, y: 110.0 }
}

test "wherever a tap can send the guide, the keys can send her within a meter of it" {
  tab = open_tab("/")
  var by_keys = List<Vector>()
  for key in "s s s s s g s s s s s".words() {
    tab.press(key)
    by_keys.push(meeting_point(tab))
  }

  for x in -620..=620 by 20 {
    for y in -320..=320 by 5 {
      by_tap = Tour.meeting_near(Vector { x: F64(x), y: F64(y) }).meeting_point
      expect by_keys.any(point => point.distance_to(by_tap) < 100.0)
    }
  }
}

test "the guide's button offers to call her back until she has got there" {
  set_time_limit(120s)
  tab = open_tab("/")
  tab.set_frame_rate(10)
  expect tab.is_visible("Call guide back")
  wait(7s)
  expect position_of(tab, 0).x > 200.0
  tab.click("Send guide out")
  expect tab.is_visible("Call guide back")
  expect test_tabs.becomes_true(40s, () => not tab.is_visible("Call guide back"))
  guide = position_of(tab, 0)
  expect guide.x < 0.0 and 200.0 < guide.length() < 230.0 and tab.is_visible("Send guide in")
}

test "the guide's button has the right words wherever she is, and wherever she's heading" {
  set_time_limit(120s)
  var both = Twin(1280, 800), seen = Set<(plan.Place, plan.Side)>()

  // She's called back from the street and from the door, and later turns back by herself.
  for tenth in 0..400 {
    if tenth is 1 | 3 | 25 | 27 { both.press(:g) }
    state = (both.scene.floor.place_of(0), both.scene.tour.side())
    expect both.tab.is_visible(match state {
      (:floor(:outside), :outside) => "Send guide in"
      (:floor(:inside), :inside) => "Send guide out"
      else => "Call guide back"
    })

    _ = seen.add(state)
    both.play(1)
  }

  // She was on each side and in the door, heading each way.
  for heading in plan.Side.all {
    expect seen.has((:floor(:outside), heading)) and seen.has((:floor(:inside), heading))
    expect [0, 1, 2, 3].any(n => seen.has((:door(n), heading)))
  }
}

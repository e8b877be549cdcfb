import test_tabs { BrowserTab, becomes_true, css, open_tab, wait }
import ../helpers/picture { shapes_of_each }
import ../helpers/reading { numbers_of, numbers_shown, position_of, rpm }
import ../helpers/twin { Twin }

with test_tabs

test "the group starts hand in hand, with arms that run from one companion to the other" {
  tab = open_tab("/")

  // The 20 tourists are five couples, three families of three, and two who are alone, but the
  // last family is cut down to two.
  expect tab.count(css(".person")) == 21 and tab.count(css(".arms")) == 10
  (first, second) = (position_of(tab, 1), position_of(tab, 2))
  expect numbers_of(tab, ".arms.coat-1", "d") == [first.x, first.y, second.x, second.y]
}

test "the flag stays with the guide" {
  tab = open_tab("/")
  wait(2s)
  flag = numbers_of(tab, ".flag", "transform")
  expect Vector { x: flag[0], y: flag[1] + 24.0 }.distance_to(position_of(tab, 0)) < 0.2
}

test "a wild ride makes people dizzy, and it wears off" {
  set_time_limit(120s)
  tab = open_tab("/")
  tab.set_frame_rate(10)
  wait(4s)
  expect tab.count(css(".mood-dizzy")) == 0
  for _ in 0..4 { tab.press("left") }
  expect becomes_true(2s, () => tab.count(css(".mood-dizzy")) > 3)
  tab.click("Brake")
  expect becomes_true(6s, () => tab.count(css(".mood-dizzy")) == 0)
}

test "bold riders are seen to hang on through four flings, and their cards say so" {
  set_time_limit(120s)
  var both = Twin(1280, 800)
  tab = both.tab
  both.play(60)
  expect tab.count(css(".handhold")) == 0
  for _ in 0..4 { both.press(:left) }
  while both.scene.flywheel.rpm() <= 20.0 { both.play(1) }
  bold = List.filled_by(21, who => who).filter(who => {
    both.scene.people[who].place is :door(_) and both.scene.people[who].profile.build.nerve >= 60
  })

  both.play(20)
  expect rpm(tab) < -25.0 and bold.size >= 2 and tab.count(css(".handhold")) == bold.size
  expect numbers_shown(tab, ".riders b").sum() == bold.size
  for who in 0..21 {
    tab.press("m")
    expect (tab.texts(css(".story")) == ["Hanging on tight."]) == bold.has(who)
  }

  // Each arm runs from a body to the hub.
  for n, who in bold {
    [x, y, hand_x, hand_y, ..] =
      numbers_of(tab, ":nth-child({n + 1} of .handhold) .sleeves", "d") else panic("there's no arm")
    expect Vector { x, y }.distance_to(position_of(tab, who)) < 33.0 and hand_x.hypot(hand_y) < 25.0
  }

  both.press(:b)
  both.play(10)
  expect tab.count(css(".handhold")) == 0
}

fn strokes_in(tab: BrowserTab, path: Str) -> Int {
  (tab.attribute(css(path), "d") else "").words().list().count(word => word == "M")
}

test "two companions who hang on hand in hand each have one arm for the other and one for the hub" {
  set_time_limit(120s)
  var both = Twin(1280, 800)
  tab = both.tab
  both.play(60)
  for _ in 0..4 { both.press(:left) }
  both.play(20)
  both.check_in_step()
  hanging = List.filled_by(21, who => who).filter(who => both.scene.is_hanging_on(who))
  expect hanging.any(who => both.scene.held_by(who).any(other => hanging.has(other)))
  for n, who in hanging {
    here = position_of(tab, who)
    clasped = shapes_of_each(tab, "arms").count(arms => arms.points.has(here))
    expect clasped == both.scene.held_by(who).size and strokes_in(tab, "#person-{who} .hands") == 0
    for part in ["sleeves", "hands"] {
      expect clasped + strokes_in(tab, ":nth-child({n + 1} of .handhold) .{part}") == 2
    }
  }
}

test "the guide calls out when she sets off, and the bubble then goes" {
  set_time_limit(120s)
  tab = open_tab("/")
  tab.set_frame_rate(10)
  [call] = tab.texts(css(".bubble")) else panic("there isn't just one bubble")
  expect ["This way, everyone!", "Follow the flag!", "In we go. Stay together!"].has(call)
  wait(3s)
  expect not tab.texts(css(".bubble")).has(call)
}

test "the guide is drawn as wide as she is, which is 64 cm" {
  tab = open_tab("/")
  outline = numbers_of(tab, "#person-0 .body", "d")
  expect (outline.min(), outline.max()) == (some(-32.0), some(32.0))
}

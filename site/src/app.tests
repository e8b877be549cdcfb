import test_tabs { BoundingBox, BrowserTab, becomes_true, css, open_tab, wait }
import ./helpers/mouse { Mouse }
import ./helpers/reading { position_of, rpm }
import ./helpers/twin { Twin }
import ./helpers/windows { is_within }
import ./sim/cast { guide }

with test_tabs

test "the example in README.md works as shown, for a quick player or a slow one" {
  set_time_limit(120s)
  tab = Mouse(1280, 800, starts_paused: true).tab
  tab.press("p")
  expect becomes_true(6s, () => position_of(tab, guide).x > 200.0)
  thinking = each(500ms, 2s, 5s)
  wait(thinking)
  tab.press("m")
  expect tab.texts(css(".tourist h2, .build"))
    == ["Marguerite", "64 cm wide · 150 cm/s · 90% nerve"]

  wait(thinking)
  for _ in 0..4 {
    tab.press("right")
    wait(200ms)
  }

  expect becomes_true(500ms, () => rpm(tab) > 50.0) and tab.has_text(css(".verdict"), "Too narrow.")
  wait(thinking)
  tab.press("b")
  wait(1s)
  expect rpm(tab) == 0.0 and tab.has_text(css(".verdict"), "needs 71 cm")
}

fn check_fit(tab: BrowserTab, width: Int, height: Int) {
  tab.resize(width, height)
  window = BoundingBox { x: 0.0, y: 0.0, width: F64(width), height: F64(height) }
  expect not tab.overflows_horizontally(css("html, .door-buttons button, .speed, .riders span"))
  for part in tab.bounding_boxes(css("main, footer")) { expect is_within(part, window) }

  stage = tab.bounding_box(css("#stage"))
  expect stage.height > F64(height) / 2.0
  expect is_within(tab.bounding_box(css(".tourist")), stage)

  parts = tab.bounding_boxes(css("h1, header dl > div, #stage, .speed, footer button"))
  expect parts.size == 20
  for n, part in parts {
    expect is_within(part, window)
    for other in parts[..n] { expect not part.overlaps(other) }
  }
}

test "the whole page fits in the window, from a small phone held either way to a desktop" {
  set_time_limit(240s)
  tab = Twin(1280, 800, has_touch_screen: each(false, true)).tab
  tab.press("m")

  // After some play, the figures and the words beside them are wider.
  if each(false, true) {
    wait(16s)
    for _ in 0..2 { tab.press("left") }
    wait(300ms)
  }

  tab.press("p")
  for (width, height) in windows.sizes { check_fit(tab, width, height) }
}

test "on a phone held sideways, the menu and the help can be used" {
  set_time_limit(120s)
  tab = open_tab("/")
  tab.resize(568, 280)
  tab.click("New group")
  window = BoundingBox { x: 0.0, y: 0.0, width: 568.0, height: 280.0 }
  expect is_within(tab.bounding_box(css("[role=menu]")), window)
  tab.click("A cruise of 33")
  tab.click("Help")
  expect is_within(tab.bounding_box(css("dialog")), window)
  tab.click("Back to the door")
  expect tab.count(css("dialog")) == 0 and tab.count(css(".person")) == 33
}

test "nothing that's pressed at random breaks the page" {
  set_time_limit(240s)
  tab = open_tab("/")
  tab.set_frame_rate(4)
  tab.run_random_steps(30)
}

test "on a small touch screen, the word counterclockwise doesn't push Help out of the window" {
  set_time_limit(120s)
  var both = Twin(320, 568, has_touch_screen: true)
  both.press(:left)
  both.play(2)
  help = both.tab.bounding_box("Help")
  expect help.x + help.width <= 320.0
}

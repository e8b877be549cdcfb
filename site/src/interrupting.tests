// What's left of a press once something has interrupted it.
import test_tabs { BrowserTab, css }
import ./dragging { Mouse }
import ./reading { door_degrees, position_of }
import ./sim/playing { greta }
import ./sim/space { Vector }

with test_tabs

// A test can't aim at the stage while it's behind Help, so this goes by the window's pixels.
fn move_behind_help(tab: BrowserTab, point: Vector) {
  (drum, help) = (tab.bounding_box(css(".handle")), tab.bounding_box(css("dialog")))
  pixels = (point + Vector { x: 200.0, y: 200.0 }) * (drum.width / 400.0)
  tab.point_at(css("dialog"), drum.x + pixels.x - help.x, drum.y + pixels.y - help.y)
}

// Opens Help, moves the mouse, closes Help, and moves it again.
fn wander_behind_help(edit mouse: Mouse) {
  mouse.tab.press("?")
  move_behind_help(mouse.tab, Vector { x: -100.0, y: 250.0 })
  expect mouse.tab.count(css("dialog")) == 1 and mouse.tab.count(css(".band")) == 0
  mouse.tab.press("escape")
  mouse.glide_to(Vector { x: -300.0, y: 250.0 }, 100ms)
  expect mouse.tab.count(css("dialog, .band")) == 0
}

test "Help ends a still press on Greta or on the door, and on Greta during play" {
  set_time_limit(120s)
  var mouse = Mouse(1280, 800, starts_paused: true)
  (tab, hers) = (mouse.tab, position_of(mouse.tab, greta))
  for point in [hers, Vector { x: -100.0 }] {
    mouse.press_at(point)
    wander_behind_help(edit mouse)
    tab.pointer_up()
    expect position_of(tab, greta) == hers and door_degrees(tab) == 45.0
    expect tab.count(css(".tourist")) == 0 and tab.is_visible("Play")
  }

  tab.press("p")
  mouse.press_on(greta)
  wander_behind_help(edit mouse)
}

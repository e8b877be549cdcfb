// What's left of a press once something has interrupted it.
import test_tabs { BrowserTab, css, wait }
import ./helpers/mouse { Mouse }
import ./helpers/playing { greta, gretas_corner, gretas_start, hugo, in_c }
import ./helpers/reading { door_degrees, meeting_point, position_of }
import ./sim/space { Vector }

with test_tabs

// A test can't aim at the stage while it's behind Help, so this goes by the window's pixels.
fn move_behind_help(tab: BrowserTab, point: Vector) {
  (drum, help) = (tab.bounding_box(css(".handle")), tab.bounding_box(css("dialog")))
  pixels = (point + Vector { x: 200.0, y: 200.0 }) * (drum.width / 400.0)
  tab.point_at(css("dialog"), drum.x + pixels.x - help.x, drum.y + pixels.y - help.y)
}

// Opens Help, moves the mouse, closes Help, and moves it again.
fn wander_behind_help(edit mouse: Mouse) {
  mouse.tab.press("?")
  move_behind_help(mouse.tab, Vector { x: -100.0, y: 250.0 })
  expect mouse.tab.count(css("dialog")) == 1 and mouse.tab.count(css(".band")) == 0
  mouse.tab.press("escape")
  mouse.glide_to(Vector { x: -300.0, y: 250.0 }, 100ms)
  expect mouse.tab.count(css("dialog, .band")) == 0
}

test "Help ends a still press on Greta or on the door, and on Greta during play" {
  set_time_limit(120s)
  var mouse = Mouse(1280, 800, starts_paused: true)
  (tab, hers) = (mouse.tab, position_of(mouse.tab, greta))
  for point in [hers, Vector { x: -100.0 }] {
    mouse.press_at(point)
    wander_behind_help(edit mouse)
    tab.pointer_up()
    expect position_of(tab, greta) == hers and door_degrees(tab) == 45.0
    expect tab.count(css(".tourist")) == 0 and tab.is_visible("Play")
  }

  tab.press("p")
  mouse.press_on(greta)
  wander_behind_help(edit mouse)
}

type Pressed = walker | rider | door | floor

// What the press goes on to do, once Help is open.
type Sequel = ends_behind_help | ends_after_help | wanders

// A drag on the door would take the brake off, and anyone who's tugged or tossed looks startled.
fn traces_of_press(tab: BrowserTab) -> (List<Vector>, List<Int>) {
  signs = [".tourist", ".mood-startled", "[aria-pressed=true]", "[aria-label=Play]"]
  (
    [position_of(tab, hugo), position_of(tab, greta), meeting_point(tab)],
    signs.map(sign => tab.count(css(sign))),
  )
}

test "Help ends any press, moved or not, paused or playing, and the rest of it does nothing" {
  set_time_limit(240s)
  var mouse = Mouse(1280, 800, starts_paused: true)
  (tab, pressed, is_paused) = (mouse.tab, each(Pressed.all), each(true, false))
  mouse.slide(greta, in_c)
  for has_moved in [false, true] {
    for sequel in Sequel.all {
      if tab.is_visible("Play") != is_paused { tab.press("p") }
      point = match pressed {
        :walker => position_of(tab, hugo)
        :rider => position_of(tab, greta)
        :door => Vector { x: 130.0 }
        :floor => Vector { x: 400.0, y: -200.0 }
      }

      mouse.press_at(point)
      if has_moved { mouse.glide_to(point + Vector { y: 12.0 }, 100ms) }
      if tab.attribute("Brake", "aria-pressed") == "false" { tab.press("b") }
      tab.press("?")

      // This outlasts the wait before a press on a person takes hold of the door.
      wait(400ms)
      expect tab.count(css(".band, .grabbing, .sliding")) == 0
      before = traces_of_press(tab)
      if sequel == :ends_behind_help { tab.pointer_up() }
      if sequel == :wanders { move_behind_help(tab, Vector { x: -100.0, y: 250.0 }) }
      tab.press("escape")
      if sequel == :wanders { mouse.jump_to(Vector { x: -300.0, y: 250.0 }) }
      expect tab.count(css("dialog, .band, .grabbing, .sliding")) == 0
      if sequel != :ends_behind_help { tab.pointer_up() }
      expect traces_of_press(tab) == before
    }
  }
}

test "another tab or the browser's menu ends the mouse's still press on someone too" {
  set_time_limit(120s)
  var mouse = Mouse(1280, 800, starts_paused: true)
  (tab, is_menu) = (mouse.tab, each(false, true))
  mouse.slide(greta, in_c)
  for (who, is_paused) in [(greta, true), (hugo, true), (hugo, false)] {
    if not is_paused { tab.press("p") }
    before = traces_of_press(tab)
    mouse.press_on(who)
    if is_menu {
      tab.fire_event(css("#stage"), "contextmenu")
    } else {
      tab.hide()
      tab.show()
    }

    mouse.jump_to(Vector { x: -300.0, y: 250.0 })
    expect traces_of_press(tab) == before
    tab.pointer_up()
  }
}

test "a finger's long press, which asks for the browser's menu, still opens a card or slides" {
  set_time_limit(120s)
  mouse = Mouse(1280, 800, starts_paused: true)
  (tab, is_drag) = (mouse.tab, each(false, true))
  mouse.put_finger_at(gretas_start)
  wait(1s)
  tab.fire_event(css("#stage"), "contextmenu")
  if is_drag { mouse.move_finger_to(gretas_corner) }
  tab.finger_up()
  expect (position_of(tab, greta).y > 250.0) == is_drag
  expect tab.count(css(".tourist")) == if is_drag { 0 } else { 1 }
}

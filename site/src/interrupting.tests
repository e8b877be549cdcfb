// What each interruption does to each kind of press, as the tables in press.stet have it.
import test_tabs { BrowserTab, css, wait }
import ./helpers/mouse { Mouse }
import ./helpers/playing {
  greta, gretas_corner, gretas_start, hugo, hugos_corner, hugos_start, in_c, on_door,
}
import ./helpers/reading {
  all_but, bowled_over, door_degrees, everyone, is_at, is_held, is_nobody_held, meeting_point,
  position_of, rpm,
}
import ./helpers/twin { Key, Twin }
import ./hotel { Booking }
import ./sim/cast { guide }
import ./sim/space { Vector }

with test_tabs

// The ways in which a test can interrupt a press.
type Cause =
  | pause
  | play
  | fling
  | reverse
  | toss_another
  | new_group(Booking)
  | resize
  | help
  | help_left_open
  | other_tab
  | browser_menu
  | canceled_touch

const ends_of_pause: List<Cause> = [:play, :fling, :reverse, :toss_another]
const distractions: List<Cause> = [:resize, :help, :other_tab, :browser_menu]

// The mouse is busy, so the buttons are worked by the keyboard.
fn interrupt(edit mouse: Mouse, cause: Cause) {
  tab = mouse.tab
  match cause {
    :pause => tab.press("p")
    :play => tab.press_in("Play", "enter")
    :fling => tab.press("left")
    :reverse => tab.press("r")
    :toss_another => for key in ["m", "t"] { tab.press(key) }
    :new_group(booking) => {
      tab.press_in("New group", "enter")
      tab.press_in("{booking.label} of {booking.size}", "enter")
    }
    :resize => {
      is_wide = tab.bounding_box(css("html")).width > 1240.0
      mouse.resize(if is_wide { 1200 } else { 1280 }, 800)
    }
    :help => for key in ["?", "escape"] { tab.press(key) }
    :help_left_open => tab.press("?")
    :other_tab => {
      tab.hide()
      tab.show()
    }
    :browser_menu => tab.fire_event(css("#stage"), "contextmenu")
    :canceled_touch => tab.cancel_touch()
  }
}

// Help, a resize, the browser's menu and another tab, on presses of several kinds.

// A test can't aim at the stage while it's behind Help, so this goes by the window's pixels.
fn move_behind_help(tab: BrowserTab, point: Vector) {
  (drum, help) = (tab.bounding_box(css(".handle")), tab.bounding_box(css("dialog")))
  pixels = (point + Vector { x: 200.0, y: 200.0 }) * (drum.width / 400.0)
  tab.point_at(css("dialog"), drum.x + pixels.x - help.x, drum.y + pixels.y - help.y)
}

type Pressed = walker | rider | door | floor

// What the press goes on to do, once Help is open.
type Sequel = ends_behind_help | ends_after_help | wanders

// A drag on the door would take the brake off, and anyone who's tugged or tossed looks startled.
fn traces_of_press(tab: BrowserTab) -> (List<Vector>, List<Int>, F64) {
  signs = [".tourist", ".mood-startled", "[aria-pressed=true]", "[aria-label=Play]"]
  (
    [position_of(tab, hugo), position_of(tab, greta), meeting_point(tab)],
    signs.map(sign => tab.count(css(sign))),
    door_degrees(tab),
  )
}

test "Help ends any press, moved or not, paused or playing, and the rest of it does nothing" {
  set_time_limit(240s)
  var mouse = Mouse(1280, 800, starts_paused: true)
  (tab, pressed, is_paused) = (mouse.tab, each(Pressed.all), each(true, false))
  mouse.slide(greta, in_c)
  for has_moved in [false, true] {
    for sequel in Sequel.all {
      if tab.is_visible("Play") != is_paused { tab.press("p") }
      point = match pressed {
        :walker => position_of(tab, hugo)
        :rider => position_of(tab, greta)
        :door => Vector { x: 130.0 }
        :floor => Vector { x: 400.0, y: -200.0 }
      }

      mouse.press_at(point)
      if has_moved { mouse.glide_to(point + Vector { y: 12.0 }, 100ms) }
      if tab.attribute("Brake", "aria-pressed") == "false" { tab.press("b") }
      at_press = traces_of_press(tab)
      interrupt(edit mouse, :help_left_open)
      is_still_paused = tab.is_visible("Play")
      expect is_still_paused == (is_paused and not (pressed == :door and has_moved))

      // This outlasts the wait before a press on a person takes hold of the door.
      wait(400ms)
      expect tab.count(css(".band, .grabbing, .sliding, .tourist")) == 0
      before = traces_of_press(tab)
      if is_still_paused { expect before == at_press }
      if sequel == :ends_behind_help { tab.pointer_up() }
      if sequel == :wanders { move_behind_help(tab, Vector { x: -100.0, y: 250.0 }) }
      expect tab.count(css("dialog")) == 1 and tab.count(css(".band")) == 0
      tab.press("escape")
      if sequel == :wanders { mouse.jump_to(Vector { x: -300.0, y: 250.0 }) }
      expect tab.count(css("dialog, .band, .grabbing, .sliding")) == 0
      if sequel != :ends_behind_help { tab.pointer_up() }
      expect traces_of_press(tab) == before
    }
  }
}

test "the browser's menu doesn't let go of the door" {
  set_time_limit(120s)
  var mouse = Mouse(1280, 800)
  mouse.press_at(on_door)
  interrupt(edit mouse, :browser_menu)
  mouse.glide_to(on_door + Vector { x: 60.0 }, 200ms)
  expect mouse.tab.count(css(".grabbing")) == 1 and rpm(mouse.tab) > 2.0
}

test "another tab or the browser's menu ends the mouse's still press on someone too" {
  set_time_limit(120s)
  var mouse = Mouse(1280, 800, starts_paused: true)
  (tab, cause) = (mouse.tab, each(Cause.other_tab, Cause.browser_menu))
  mouse.slide(greta, in_c)
  for (who, is_paused) in [(greta, true), (hugo, true), (hugo, false)] {
    if not is_paused { tab.press("p") }
    before = traces_of_press(tab)
    mouse.press_on(who)
    interrupt(edit mouse, cause)
    mouse.jump_to(Vector { x: -300.0, y: 250.0 })
    expect traces_of_press(tab) == before
    tab.pointer_up()
  }
}

test "a finger's long press, which asks for the browser's menu, still opens a card or slides" {
  set_time_limit(120s)
  var mouse = Mouse(1280, 800, starts_paused: true)
  (tab, is_drag) = (mouse.tab, each(false, true))
  mouse.put_finger_at(gretas_start)
  wait(1s)
  interrupt(edit mouse, :browser_menu)
  if is_drag { mouse.move_finger_to(gretas_corner) }
  tab.finger_up()
  expect (position_of(tab, greta).y > 250.0) == is_drag
  expect tab.count(css(".tourist")) == if is_drag { 0 } else { 1 }
}

test "any change of the window's size ends a press, with no drag and no tap" {
  set_time_limit(120s)
  var mouse = Mouse(1280, 800, frame_rate: 60)
  tab = mouse.tab
  tab.press("b")
  if each(false, true) { tab.press("p") }
  for (width, height) in [(700, 800), (390, 800), (800, 390), (1280, 800)] {
    for y in [-150.0, -280.0] {
      mouse.resize(800, 700)
      mouse.press_at(Vector { x: -40.0, y })
      mouse.resize(width, height)
      expect tab.count(css(".grabbing")) == 0
      mouse.jump_to(mouse.in_world(Vector { x: -39.0, y }))
      wait(200ms)
      expect rpm(tab) == 0.0
      tab.pointer_up()
      expect tab.attribute("Brake", "aria-pressed") == "true"
        and meeting_point(tab) == Vector { x: 430.0 }
    }
  }
}

test "a resize during the wait ends the press, so the door is never held and no card opens" {
  set_time_limit(120s)
  var both = Twin(1280, 800)
  _ = both.press_flung_rider()
  both.play(1)
  interrupt(edit both.mouse, :resize)
  both.play(9)
  expect both.tab.count(css(".grabbing")) == 0
  both.tab.pointer_up()
  expect both.tab.count(css(".tourist")) == 0
  both.check_in_step()
}

test "the door never feels a short press on anyone, whatever it's doing and however that ends" {
  set_time_limit(240s)
  var both = Twin(1280, 800), riders = 0
  cause = each(none, some(Cause.canceled_touch), some(Cause.resize))
  keys: List<Key> = [:left, :b, :b, :right, :r, :left, :left]
  both.play(50)

  // Each press follows the last at once, so that the wait for one runs out during the next.
  for who in 0..21 {
    if who % 3 == 0 { both.press(keys[who / 3]) }
    if both.scene.people[who].place is :door(_) { riders += 1 }
    both.mouse.put_finger_at(both.spot_of(who))
    both.play(2)
    if cause is some(given) { interrupt(edit both.mouse, given) }
    if cause is not some(:canceled_touch) { both.tab.finger_up() }
    if cause is none { both.tab.click("Stop following") }
    expect both.tab.count(css(".tourist")) == 0
    both.check_in_step()
  }

  both.play(10)
  both.check_in_step()
  expect riders >= 5
}

// A tug.

test "an interruption lets go without a toss, and the rest of that drag does nothing" {
  set_time_limit(120s)
  var mouse = Mouse(1280, 800)
  (tab, cause) = (mouse.tab, each(distractions + [:pause, :new_group(:minibus)]))
  mouse.press_on(greta)
  mouse.glide_to(gretas_corner, 300ms)
  mouse.glide_to(Vector { x: -331.0, y: 252.0 }, 300ms)
  expect is_held(tab, greta)
  interrupt(edit mouse, cause)
  expect is_nobody_held(tab)
  mouse.glide_to(Vector { x: -100.0, y: 100.0 }, 100ms)
  expect is_nobody_held(tab) and tab.count(css(".grabbing")) == 0
  tab.pointer_up()
  expect is_nobody_held(tab) and tab.count(css(".tourist")) == 0
  expect tab.is_visible("Play") == (cause == :pause)
}

test "Greta bowls people over if she's released at 6 m/s, but not after a resize or Help" {
  set_time_limit(120s)
  var mouse = Mouse(1280, 800)
  tab = mouse.tab
  cause = each(none, some(Cause.resize), some(Cause.help_left_open))
  mouse.press_on(greta)
  mouse.glide_to(gretas_corner, 100ms)
  wait(1500ms)
  mouse.glide_to(Vector { x: -384.0, y: 125.0 }, 300ms)
  if cause is some(given) { interrupt(edit mouse, given) }
  tab.pointer_up()
  expect tab.count(css(".band")) == 0
  wait(2s)
  expect (bowled_over(tab) == 0) == (cause is not none)
}

// A slide, and a press that outlasts the pause or the play that it began in.

test "whatever ends the pause or interrupts a tug lets go, and a new pause doesn't take hold again" {
  set_time_limit(240s)
  var mouse = Mouse(1280, 800, starts_paused: true)
  (tab, cause) = (mouse.tab, each(ends_of_pause + distractions))
  mouse.press_on(greta)
  mouse.jump_to(gretas_corner)
  interrupt(edit mouse, cause)
  ends_pause = ends_of_pause.has(cause)
  expect tab.is_visible("Pause") == ends_pause
  mouse.jump_to(Vector { x: -300.0, y: 252.0 })
  expect tab.count(css(".band, .grabbing, .sliding")) == 0
  if ends_pause { tab.press("p") }
  mouse.glide_to(Vector { x: -100.0, y: 100.0 }, 100ms)
  tab.pointer_up()
  expect is_at(tab, greta, gretas_corner) and tab.is_visible("Play")
}

test "P lets go of the guide where she is, the rest of that drag does nothing, and the next tugs" {
  set_time_limit(120s)
  var mouse = Mouse(1280, 800, starts_paused: true)
  (tab, there) = (mouse.tab, Vector { x: -245.0, y: 150.0 })
  mouse.press_on(guide)
  mouse.glide_to(there, 300ms)
  tab.press("p")
  expect is_at(tab, guide, there) and tab.is_visible("Pause")
  for point in [Vector { x: -500.0, y: 260.0 }, Vector { x: -100.0 }, Vector { y: -100.0 }] {
    mouse.glide_to(point, 100ms)
    expect position_of(tab, guide).distance_to(there) < 45.0 and door_degrees(tab) == 45.0
    expect tab.count(css(".band, .grabbing, .sliding")) == 0
  }

  tab.pointer_up()
  expect meeting_point(tab) == Vector { x: 430.0 }
  mouse.press_on(greta)
  mouse.jump_to(gretas_corner)
  expect tab.count(css(".band")) == 1 and not is_at(tab, greta, gretas_corner)
}

// What a press on a rider has done, during play, by the time that the pause begins.
type Start = not_yet | landed | held | dragged

test "however a press on a rider began, it leaves the door and the rest alone during a pause" {
  set_time_limit(240s)
  var mouse = Mouse(1280, 800, starts_paused: true)
  (tab, start, is_drag) = (mouse.tab, each(Start.all), each(false, true))
  mouse.slide(greta, in_c)
  if start != :not_yet { tab.press("p") }
  mouse.press_on(greta)
  if start == :held { wait(300ms) }
  if start == :dragged { mouse.jump_to(Vector { x: -110.0, y: 20.0 }) }
  expect tab.count(css(".grabbing")) == if start is :held | :dragged { 1 } else { 0 }
  if start != :not_yet { tab.press("p") }

  (hers, others, angle) = (position_of(tab, greta), all_but(tab, greta), door_degrees(tab))
  wait(1s)
  if is_drag { mouse.glide_to(gretas_corner, 200ms) }
  expect tab.count(css(".grabbing, .band")) == 0
  tab.pointer_up()
  expect tab.is_visible("Play") and door_degrees(tab) == angle and all_but(tab, greta) == others
  expect is_at(tab, greta, if is_drag and start != :dragged { gretas_corner } else { hers })
  expect tab.count(css(".tourist")) == if is_drag or start == :dragged { 0 } else { 1 }
}

test "once play goes on, a press that has kept still on a rider has the door, and not their collar" {
  set_time_limit(120s)
  var mouse = Mouse(1280, 800, starts_paused: true)
  tab = mouse.tab
  mouse.slide(greta, in_c)
  mouse.press_on(greta)
  wait(1s)
  tab.press("p")
  if each(false, true) {
    wait(300ms)
    expect tab.count(css(".grabbing")) == 1
  }

  mouse.glide_to(Vector { x: -100.0, y: -60.0 }, 200ms)
  expect tab.count(css(".grabbing")) == 1 and tab.count(css(".band")) == 0 and rpm(tab) > 2.0
}

// A new group.

test "a hand that stays on the door holds it again after the brake, a fling or a new group" {
  set_time_limit(120s)
  var mouse = Mouse(1280, 800)
  tab = mouse.tab
  mouse.press_at(on_door)
  match each("brake", "fling", "new group") {
    "brake" => for _ in 0..2 { tab.press("b") }
    "fling" => interrupt(edit mouse, :fling)
    else => {
      interrupt(edit mouse, :new_group(:cruise))
      expect tab.count(css(".person")) == 33
    }
  }

  wait(4s)
  expect tab.count(css(".grabbing")) == 1 and rpm(tab).abs() <= 1.0
  tab.pointer_up()
  wait(2s)
  expect rpm(tab).abs() > 2.0
}

test "a tap on someone whose group leaves before it ends follows nobody" {
  set_time_limit(120s)
  var mouse = Mouse(1280, 800)
  tab = mouse.tab
  tab.click("Pause")
  mouse.press_on(hugo)
  interrupt(edit mouse, :new_group(:minibus))
  tab.pointer_up()
  expect tab.count(css(".tourist, .halo")) == 0 and tab.count(css(".person")) == 9
  expect meeting_point(tab) == Vector { x: 430.0 }
}

test "a drag on someone whose group has left since the press takes nobody's collar" {
  set_time_limit(120s)
  var mouse = Mouse(1280, 800)
  mouse.press_on(hugo)
  interrupt(edit mouse, :new_group(:minibus))
  mouse.glide_to(Vector { x: -300.0 }, 100ms)
  expect is_nobody_held(mouse.tab)
}

test "a drag on a rider whose group has left since the press doesn't end the pause" {
  set_time_limit(120s)
  var mouse = Mouse(1280, 800, starts_paused: true)
  tab = mouse.tab
  mouse.slide(greta, in_c)
  mouse.press_on(greta)
  interrupt(edit mouse, :new_group(:coach))
  places = everyone(tab)
  wait(1s)
  mouse.glide_to(Vector { y: -110.0 }, 200ms)
  expect tab.is_visible("Play") and tab.count(css(".grabbing")) == 0 and everyone(tab) == places
}

test "a new group lets go, and the rest of that drag slides none of them" {
  set_time_limit(120s)
  var mouse = Mouse(1280, 800, starts_paused: true)
  tab = mouse.tab
  mouse.press_on(each(guide, hugo))
  mouse.jump_to(gretas_corner)
  interrupt(edit mouse, :new_group(:minibus))
  places = everyone(tab)
  mouse.glide_to(Vector { x: -300.0, y: 252.0 }, 100ms)
  expect everyone(tab) == places and tab.is_visible("Play")
}

// A second pointer, and a canceled touch.

test "a second finger can't take the door, and an interrupted touch lets go of it" {
  set_time_limit(120s)
  var mouse = Mouse(1280, 800, frame_rate: 60)
  tab = mouse.tab
  mouse.put_finger_at(on_door)
  mouse.put_finger_at(Vector { x: -60.0, y: 150.0 }, finger: 2)
  mouse.move_finger_to(Vector { x: 60.0, y: 150.0 }, finger: 2)
  tab.finger_up(finger: 2)
  wait(200ms)
  expect rpm(tab) == 0.0 and tab.count(css(".grabbing")) == 1

  interrupt(edit mouse, :canceled_touch)
  wait(4s)
  expect rpm(tab) < -2.0 and tab.count(css(".grabbing")) == 0
}

test "wherever a second pointer lands, and however it goes, it changes nothing" {
  set_time_limit(120s)
  var mouse = Mouse(1280, 800, frame_rate: 60)
  tab = mouse.tab
  tab.click("Brake")
  if each(false, true) { tab.click("Pause") }
  mouse.press_at(on_door)
  before = tab.screen()

  // These are on the door, the guide, the sidewalk and the lobby's floor.
  for (x, y) in [(0.0, 150.0), (-245.0, 0.0), (-400.0, -250.0), (400.0, 200.0)] {
    for slide in [0.0, 80.0] {
      for is_canceled in [false, true] {
        mouse.put_finger_at(Vector { x, y })
        if slide > 0.0 { mouse.move_finger_to(Vector { x: x + slide, y }) }
        if is_canceled { interrupt(edit mouse, :canceled_touch) } else { tab.finger_up() }
        expect tab.count(css(".grabbing")) == 1 and tab.screen() == before
      }
    }
  }
}

test "a finger can tug, a second one changes nothing, and a canceled touch lets go" {
  set_time_limit(120s)
  var mouse = Mouse(1280, 800, frame_rate: 60)
  tab = mouse.tab
  mouse.put_finger_at(gretas_start)
  mouse.move_finger_to(gretas_corner)
  mouse.put_finger_at(hugos_start, finger: 2)
  mouse.move_finger_to(hugos_corner, finger: 2)
  tab.finger_up(finger: 2)
  wait(1s)
  expect is_held(tab, greta) and position_of(tab, greta).y > 240.0
  interrupt(edit mouse, :canceled_touch)
  expect is_nobody_held(tab)
}

test "a finger can slide, a second one changes nothing, and a canceled touch lets go" {
  set_time_limit(120s)
  var mouse = Mouse(1280, 800, starts_paused: true)
  tab = mouse.tab
  others = all_but(tab, greta)
  mouse.put_finger_at(gretas_start)
  mouse.move_finger_to(Vector { x: -511.0, y: 200.0 })
  mouse.put_finger_at(Vector { x: -100.0, y: 0.0 }, finger: 2)
  mouse.move_finger_to(Vector { x: -100.0, y: -80.0 }, finger: 2)
  tab.finger_up(finger: 2)
  mouse.move_finger_to(gretas_corner)
  interrupt(edit mouse, :canceled_touch)
  expect is_at(tab, greta, gretas_corner) and tab.count(css(".sliding")) == 0
  expect all_but(tab, greta) == others and door_degrees(tab) == 45.0 and tab.is_visible("Play")
}

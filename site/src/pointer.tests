// Turning and holding the door, and the taps that leave it alone.
import test_tabs { css, wait }
import ./helpers/mouse { Mouse }
import ./helpers/picture { turned }
import ./helpers/playing { on_door }
import ./helpers/reading { door_degrees, rpm }
import ./helpers/twin { Twin }

with test_tabs

test "a flick across the top spins the door that way, in a wide window or a tall one" {
  set_time_limit(120s)
  var mouse = Mouse(each(1280, 390), 800, frame_rate: 60)
  tab = mouse.tab
  rightward = [-60.0, 60.0].map(x => mouse.in_world(Vector { x, y: -150.0 }))
  expect tab.is_visible("Drag the door to spin it")
  mouse.flick(rightward)
  wait(400ms)
  expect rpm(tab) > 30.0
  expect not tab.is_visible("Drag the door to spin it")
  mouse.flick(rightward.reversed())
  wait(800ms)
  expect rpm(tab) < -30.0
}

test "a slow drag takes the brake off, and the wing follows the hand" {
  set_time_limit(120s)
  var mouse = Mouse(1280, 800, frame_rate: 60)
  tab = mouse.tab
  tab.click("Brake")
  mouse.press_at(Vector { x: 106.0, y: -106.0 })
  for degrees in 48..=105 by 3 {
    mouse.jump_to(Vector.toward(F64(degrees).to_radians()) * 150.0)
    wait(30ms)
  }

  wait(500ms)
  expect door_degrees(tab).is_near(105.0, 4.0)
}

test "a hand that's held still all but stops the door" {
  set_time_limit(120s)
  var mouse = Mouse(1280, 800, frame_rate: 60)
  tab = mouse.tab
  for _ in 0..4 { tab.press("right") }
  wait(500ms)
  mouse.press_at(on_door)
  wait(600ms)
  expect rpm(tab).abs() < 1.0
}

test "the crowd inches the door along under a still hand, and not under the brake" {
  set_time_limit(120s)
  var mouse = Mouse(1280, 800)
  tab = mouse.tab
  wait(6s)
  is_braked = each(false, true)
  if is_braked { tab.click("Brake") } else { mouse.press_at(on_door) }
  wait(500ms)

  var turned = 0.0
  for _ in 0..10 {
    before = door_degrees(tab)
    wait(1s)
    step = ((door_degrees(tab) - before + 180.0).floor_mod(360.0) - 180.0).abs()
    expect step <= 6.0
    turned += step
  }

  expect if is_braked { turned == 0.0 } else { 20.0 < turned < 35.0 }
}

test "a tap on the door leaves the brake on, and a drag from the street does nothing" {
  set_time_limit(120s)
  var mouse = Mouse(1280, 800, frame_rate: 60)
  tab = mouse.tab
  tab.click("Brake")
  mouse.flick([on_door, on_door + Vector { x: 2.0 }])
  mouse.flick([Vector { x: -300.0, y: -150.0 }, Vector { x: 100.0, y: -150.0 }])
  wait(300ms)
  expect door_degrees(tab) == 45.0 and tab.attribute("Brake", "aria-pressed") == "true"
}

test "on a phone, a tap that wobbles by three pixels leaves the brake on" {
  set_time_limit(120s)
  var mouse = Mouse(568, 280, frame_rate: 60)
  tab = mouse.tab
  tab.click("Brake")
  mouse.put_finger_at(on_door)
  mouse.move_finger_to(on_door + Vector { x: 12.0 })
  tab.finger_up()
  expect tab.attribute("Brake", "aria-pressed") == "true"
}

test "a quick tap on a rider opens their card, and the ride goes on just as it would have" {
  set_time_limit(120s)
  var both = Twin(1280, 800)
  rider = both.press_flung_rider()
  both.play(2)
  both.tab.pointer_up()
  expect both.tab.texts(css(".tourist h2")) == [rider.profile.name]
  both.play(50)
  both.check_in_step()
}

test "a still press on a rider takes hold after 0.3 seconds, and opens their card as it ends" {
  set_time_limit(120s)
  var both = Twin(1280, 800)
  (rider, tab) = (both.press_flung_rider(), both.tab)
  wait(299ms)
  expect tab.count(css(".grabbing")) == 0 and rpm(tab) < -10.0
  wait(1ms)
  expect tab.count(css(".grabbing")) == 1
  wait(1200ms)
  expect rpm(tab).abs() <= 1.0 and tab.count(css(".tourist")) == 0
  tab.pointer_up()
  expect tab.texts(css(".tourist h2")) == [rider.profile.name]
  wait(2s)
  expect rpm(tab).abs() > 2.0
}

test "a drag that starts on a rider takes hold at once, and pulls by its whole angle" {
  set_time_limit(120s)
  var both = Twin(1280, 800)
  both.play(60)
  both.press(:b)
  both.play(3)
  start = both.deepest_rider().position()
  both.mouse.press_at(start)

  // The first of these moves is too small to be a drag.
  for angle in [-0.06, -0.5] {
    both.play(1)
    both.mouse.jump_to(turned(start, angle))
  }

  // The wait runs out while the door is catching up, and mustn't cut the pull short.
  both.put_hand_on(pull: -0.5)
  expect both.tab.count(css(".grabbing")) == 1
  both.play(5)
  expect door_degrees(both.tab).is_near(both.wing_degrees(0), 0.5)
  both.tab.pointer_up()
  expect both.tab.count(css(".tourist")) == 0
}

test "a press on the bare door takes hold at once" {
  set_time_limit(120s)
  var both = Twin(1280, 800)
  both.press(:left)
  both.play(3)
  both.mouse.press_at(on_door)
  both.put_hand_on()
  both.play(2)
  both.check_in_step()
}

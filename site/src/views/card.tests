import test_tabs { BoundingBox, BrowserTab, becomes_true, css, open_tab, wait }
import ../helpers/mouse { Mouse }
import ../helpers/picture { laid_out }
import ../helpers/playing { greta, gretas_corner, hugo }
import ../helpers/reading { is_legible, numbers_in, numbers_of, position_of, rpm }
import ../helpers/twin { Twin }
import ../helpers/windows { is_within }
import ../hotel { Booking }
import ../sim/cast { guide }
import ../sim/space { Vector }

with test_tabs

test "the card's verdict follows from its own figures and the door's speed" {
  tab = open_tab("/")
  tab.click("Meet someone")
  expect tab.texts(css(".tourist h2, .build"))
    == ["Marguerite", "64 cm wide · 150 cm/s · 90% nerve"]
  expect tab.texts(css(".verdict")) == ["Sees 293 cm, needs 71 cm. Wide enough."]
  expect (numbers_of(tab, ".seen", "width")[0], numbers_of(tab, ".needed", "d")[0]) == (293.0, 71.0)

  // The street's mouth runs 42 degrees each way from due west.
  arc = "M -148.6 133.8 A 200 200 0 0 1 -148.6 -133.8"
  expect tab.attribute(css(".opening.dares"), "d") == arc

  for _ in 0..4 { tab.press("left") }
  wait(500ms)

  // The tips go 20.94 cm a second for each rpm, and her stride takes 0.4 seconds.
  needed = numbers_in(tab.texts(css(".verdict"))[0])[1]
  expect needed.is_near(71.0 - rpm(tab) * 20.94 * 0.4, 2.0)
  expect tab.has_text(css(".verdict"), "Too narrow.") and tab.count(css(".dares")) == 0
}

test "everyone's card has the build and the figures that the referee judges them by" {
  set_time_limit(120s)
  booking = each(Booking.minibus, Booking.coach, Booking.cruise)
  var both = Twin.with_group(booking), verdicts = Set<Text>()
  both.play(60)
  for walker in both.scene.floor.walkers {
    both.tab.press("m")
    (build, door) = (walker.build, both.scene.floor.door)
    expect both.tab.texts(css(".build"))
      == ["{build.girth} cm wide · {build.pace} cm/s · {build.nerve}% nerve"]

    (seen, needed) = (gap.width_seen(door, walker.spot), gap.width_needed(build, door.turn))
    (figures, verdict) = match door.place_of(walker.spot) {
      :door(n) => ("", "In compartment {"ABCD"[n..n + 1]}.")
      :floor(_) => (
        "Sees {seen} cm, needs {needed} cm. ",
        if seen < needed { "Too narrow." } else { "Wide enough." },
      )
    }

    expect both.tab.texts(css(".verdict")) == [figures + verdict]
    _ = verdicts.add(verdict)
  }

  // There were both answers, and riders in two compartments.
  expect verdicts.size == 4
}

test "meeting people goes round the whole group, and a smaller group closes the card" {
  tab = open_tab("/")
  for _ in 0..22 { tab.press("m") }
  expect tab.texts(css(".tourist h2")) == ["Marguerite"]
  for _ in 0..20 { tab.press("m") }
  expect numbers_of(tab, ".halo", "transform") == numbers_of(tab, "#person-20", "transform")
  tab.click("New group")
  tab.click("A minibus of 9")
  expect tab.count(css(".tourist, .halo")) == 0 and tab.count(css(".person")) == 9
}

// The square round the door and its frame, which reaches 7 cm past the drum's 200.
fn door_box(tab: BrowserTab) -> BoundingBox {
  drum = tab.bounding_box(css(".handle"))
  frame = drum.width * 7.0 / 400.0
  size = drum.width + 2.0 * frame
  BoundingBox { x: drum.x - frame, y: drum.y - frame, width: size, height: size }
}

// The side of the door that the whole card is on. In a tall window, the lobby is on top.
fn side_of_card(tab: BrowserTab, is_upright: Bool) -> plan.Side {
  (card, door) = (tab.bounding_box(css(".tourist")), door_box(tab))
  (is_over_lobby, is_over_street) = if is_upright {
    (card.y + card.height <= door.y, card.y >= door.y + door.height)
  } else {
    (card.x >= door.x + door.width, card.x + card.width <= door.x)
  }

  expect is_over_lobby or is_over_street
  if is_over_lobby { :inside } else { :outside }
}

// The figures and the buttons are all outside the stage, as app.tests checks.
fn check_card(tab: BrowserTab) {
  card = tab.bounding_box(css(".tourist"))
  expect is_within(card, tab.bounding_box(css("#stage"))) and not card.overlaps(door_box(tab))
  expect not card.overlaps(tab.bounding_box(css("p.hint")))
  expect not tab.overflows_horizontally(css(".tourist, .tourist p, .tourist h2"))

  // The verdict has the card's smallest type, and every other line is at least as high.
  expect is_legible(tab, ".tourist strong")
  parts = tab.bounding_boxes(css(".tourist :is(h2, button, p, .gauge)"))
  expect parts.size == 6 and parts[..5].all(part => part.height >= 13.0)
  for n, part in parts {
    expect is_within(part, card) and not parts[..n].any(other => part.overlaps(other))
  }
}

test "in every window, the card is whole and legible, and across the door from its person" {
  set_time_limit(480s)
  (tenths, side) = each((0, plan.Side.outside), (200, plan.Side.inside))

  // A touch screen has larger buttons, which leave less room.
  var both = Twin(1280, 800, has_touch_screen: each(false, true))
  both.play(tenths)

  // The guide has the longest name, and this person the longest story.
  wordiest = List.filled_by(21, who => who).max_by(who => story_of(both.scene, who).size)
  for who, person in both.scene.people {
    both.tab.press("m")
    if who != 0 and who != wordiest { continue }
    expect person.place == :floor(side)
    for (width, height) in windows.sizes {
      both.tab.resize(width, height)
      check_card(both.tab)
      expect side_of_card(both.tab, height > width) != side
    }
  }
}

test "from the street to the lobby, the card keeps off the door, and its side until the ride ends" {
  set_time_limit(240s)
  (width, height) = each((320, 480), (568, 280), (1280, 800))
  var both = Twin(width, height), stages = List<Text>()
  for _ in 0..=4 { both.tab.press("m") }
  for _ in 0..45 {
    (card, door) = (both.tab.bounding_box(css(".tourist")), door_box(both.tab))
    expect not card.overlaps(door)
    expect not card.overlaps(both.tab.bounding_box(css("#person-4 .body")))

    is_over_lobby = if height > width { card.y < door.y } else { card.x > door.x }
    place = if both.scene.people[4].place is :floor(side) { side.name } else { "riding" }
    stage = "{place}, with the card over the {if is_over_lobby { "lobby" } else { "street" }}"
    if stages.last() != stage { stages.push(stage) }
    both.play(2)
  }

  expect stages == [
    "outside, with the card over the lobby",
    "riding, with the card over the lobby",
    "inside, with the card over the street",
  ]
}

test "Greta's card leaves her shot at Hugo in view, and changes sides once she's in the lobby" {
  set_time_limit(240s)
  (width, height) = each((1280, 800), (1024, 768), (1920, 1080))
  var mouse = Mouse(width, height, starts_paused: true)
  (tab, his) = (mouse.tab, Vector { x: -439.0, y: 217.0 })
  mouse.slide(greta, gretas_corner)
  mouse.slide(hugo, his)
  mouse.click_at(gretas_corner)
  card = tab.bounding_box(css(".tourist"))
  expect tab.texts(css(".tourist h2")) == ["Greta"] and card.x > door_box(tab).x
  for who in [greta, hugo] {
    expect not card.overlaps(tab.bounding_box(css("#person-{who}")))
  }

  if width != 1280 { return }

  for point in [his - Vector { y: 20.0 }, his] {
    mouse.slide(hugo, point)
    expect position_of(tab, hugo).distance_to(point) < 2.0
  }

  tab.press("t")
  wait(200ms)
  expect tab.count(css("#person-{hugo} .mood-dizzy")) == 1
  tab.set_frame_rate(4)
  expect becomes_true(60s, () => position_of(tab, greta).x > 201.0)
  expect tab.bounding_box(css(".tourist")).x < door_box(tab).x
}

test "on a tablet, each tap on Greta beside the street's mouth leaves her card open" {
  set_time_limit(120s)
  var mouse = Mouse(1024, 768, starts_paused: true, has_touch_screen: true)
  there = Vector { x: -244.0, y: 233.0 }
  mouse.slide(greta, there)
  for (x, y) in [(0.0, 0.0), (10.0, 0.0), (-10.0, 0.0), (0.0, 10.0), (0.0, -10.0)] {
    // Any sooner after the last press, and the page would drop a stray click as a double press.
    wait(1s)
    mouse.tap_with_finger(there + Vector { x, y })
    wait(1s)
    expect mouse.tab.texts(css(".tourist h2")) == ["Greta"]
    mouse.tab.tap("Stop following")
    expect mouse.tab.count(css(".tourist")) == 0
  }
}

// The card keeps its side during a ride, so a rider who comes round to the far mouth is beside it.
test "a tap on or near a rider leaves their card open, though it comes up under the finger" {
  set_time_limit(120s)
  var mouse = Mouse(568, 280, has_touch_screen: true), taps_under_button = 0
  tab = mouse.tab
  while position_of(tab, guide).x < 200.0 { wait(100ms) }
  for key in ["g", "right"] { tab.press(key) }
  while position_of(tab, guide).x > -170.0 { wait(100ms) }
  tab.press("p")

  // Those who are waiting beside her would take some of the taps.
  rider = position_of(tab, guide)
  for who in 0..21 {
    here = position_of(tab, who)
    if here.length() > 200.0 and here.distance_to(rider) < 130.0 {
      mouse.slide(who, Vector { x: -450.0, y: -200.0 })
    }
  }

  for centimeters in [0.0, 20.0, 40.0, 60.0] {
    point = rider - Vector { x: centimeters }
    wait(1s)
    mouse.tap_with_finger(point)
    wait(1s)
    expect tab.texts(css(".tourist h2")) == ["Marguerite"]
    [low, high] = laid_out(tab, ".tourist button")[0]
    if low.x < point.x < high.x and low.y < point.y < high.y { taps_under_button += 1 }
    tab.tap("Stop following")
  }

  expect taps_under_button > 0
}

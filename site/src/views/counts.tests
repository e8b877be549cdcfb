import test_tabs { BrowserTab, css, open_tab, wait }
import ../helpers/playing { run_for, run_until }
import ../helpers/reading { door_degrees, numbers_of, numbers_shown, position_of }
import ../helpers/twin { Twin }
import ../hotel { Booking }
import ../sim/world { World }

with test_tabs

// Counts the picture, in the headcount's order: outside, compartments A to D, and inside. It's
// none if someone is too near the threshold to tell, since positions are drawn to a millimeter.
fn count_by_eye(tab: BrowserTab) -> List<Int>? {
  var counts = List.filled(6, 0)
  first_wing = door_degrees(tab)
  for who in 0..tab.count(css(".person")) {
    at = position_of(tab, who)
    if at.x.hypot(at.y).is_near(200.0, 0.1) { return none }
    quarter = (at.x.atan2(-at.y).to_degrees() - first_wing).floor_mod(360.0) / 90.0
    place = if at.x.hypot(at.y) < 200.0 {
      1 + quarter.floor().to_int_clamped()
    } else if at.x < 0.0 {
      0
    } else {
      5
    }

    counts[place] += 1
  }

  counts
}

test "the headcount matches the picture, and adds up to the whole group" {
  set_time_limit(120s)
  (booking, size) = each((Booking.minibus, 9), (Booking.coach, 21), (Booking.cruise, 33))
  tab = Twin.with_group(booking).tab
  expect numbers_shown(tab, "#outside, .riders b, #inside, #total") == [size, 0, 0, 0, 0, 0, size]
  expect tab.texts(css(".riders small")) == tab.texts(css(".mat text"))

  var compared = 0
  for second in 0..14 {
    if second == 9 { tab.press("right") }
    wait(1s)
    shown = numbers_shown(tab, "#outside, .riders b, #inside")
    expect shown.sum() == size
    counted = count_by_eye(tab) else continue
    expect shown == counted
    compared += 1
  }

  expect compared >= 12
}

test "the grips lost and the reunions account for the arms that are missing" {
  set_time_limit(120s)
  tab = open_tab("/")
  tab.set_frame_rate(10)
  expect tab.texts(css(".mishaps div"))
    == ["grips lost 0", "reunions 0", "extra laps 0", "bowled over 0"]
  for _ in 0..20 {
    wait(1s)
    tally = numbers_shown(tab, ".mishaps dd")
    expect tab.count(css(".arms")) == 10 - tally[0] + tally[1]
  }

  // Nobody was tossed, so no amount of shoving has bowled anyone over.
  expect numbers_shown(tab, ".mishaps dd").map(count => count > 0) == [true, true, true, false]
}

test "each letter is painted on the compartment that it counts" {
  set_time_limit(120s)
  tab = open_tab("/")
  wait(3s)
  expect numbers_of(tab, ".mat", "transform") == [door_degrees(tab)]
  for n, letter in ["A", "B", "C", "D"] {
    expect tab.texts(css(".mat .compartment-{n}")) == [letter]
    expect numbers_of(tab, ".mat .compartment-{n}", "transform") == [F64(n) * 90.0]
  }
}

test "the tally is the one that the same group runs up with no page" {
  set_time_limit(120s)
  tab = open_tab("/")
  tab.set_frame_rate(10)
  wait(16s)
  (shown, angle) = (numbers_shown(tab, ".mishaps dd"), door_degrees(tab))

  var scene = World(21, 1)
  run_for(edit scene, 15)
  expect run_until(
    edit scene,
    2,
    now => (F64(now.floor.door.angle) / 10_000.0).is_near(angle, 0.006),
  )
  expect shown == [scene.tally.lost_grips, scene.tally.reunions, scene.tally.extra_laps, 0]
}

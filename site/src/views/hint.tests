import test_tabs { css, open_tab, wait }
import ../helpers/mouse { Mouse }
import ../helpers/picture { laid_out, shape_of, turned }
import ../helpers/reading { is_legible, meeting_point, pixel_size, rpm }
import ../helpers/windows { is_within }
import ../sim/space { Vector }

with test_tabs

const words = "Drag the door to spin it"
const lettering = ".hint span"

test "a drag from the arrow's tail to its head turns the door that way, and the hint goes" {
  set_time_limit(120s)
  (width, height) = each((1280, 800), (320, 568))
  var mouse = Mouse(width, height, frame_rate: 60)
  tab = mouse.tab
  expect tab.is_visible(words)
  [tail, middle, head, ..] = shape_of(tab, ".hint path").points else panic("there's no arrow")
  mouse.flick([tail, middle, head].map(seen => mouse.in_world(seen)))
  wait(300ms)

  // Both of these are negative for counterclockwise.
  expect tail.cross(head) < 0.0 and rpm(tab) < -30.0
  expect tab.count(css(".hint")) == 0 and not tab.is_visible(words)
  expect meeting_point(tab) == Vector { x: 430.0 }
}

test "a drag turns the door from anywhere on the arrow, even if it's 5 pixels out" {
  set_time_limit(240s)
  (width, height) = each((320, 480), (568, 280), (1280, 800))
  var mouse = Mouse(width, height, frame_rate: 60)
  tab = mouse.tab
  pixel = pixel_size(tab)
  for point in shape_of(tab, ".hint path").points {
    for miss in [-5.0, 5.0] {
      tab.reload()
      start = mouse.in_world(point + point.with_length(miss * pixel))
      mouse.flick([start, turned(start, -0.5)])
      wait(100ms)
      expect rpm(tab) < -10.0
    }
  }
}

test "in every window, the words can be read, and are clear of the door and both its mouths" {
  set_time_limit(240s)
  tab = open_tab("/")
  for (width, height) in windows.sizes {
    tab.resize(width, height)
    expect tab.texts(css(lettering)).join(" ") == words and is_legible(tab, lettering)
    stage = tab.bounding_box(css("#stage"))
    expect tab.bounding_boxes(css(lettering)).all(box => is_within(box, stage))

    // The hotel's wall runs north from the drum, and the mouths fan out from 48 degrees each way.
    north = if height > width { Vector { x: -1.0 } } else { Vector { y: -1.0 } }
    for [low, high] in laid_out(tab, lettering) {
      for corner in [low, high, Vector { x: low.x, y: high.y }, Vector { x: high.x, y: low.y }] {
        expect north.dot(corner) > 207.0
        expect north.cross(corner).atan2(north.dot(corner)).to_degrees().abs() < 48.0
      }
    }
  }
}

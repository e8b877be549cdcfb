// Reads the stage back as shapes, from nothing but what's on the page.
import math { tau }
import test_tabs { BrowserTab, css }
import ./reading { numbers_in, numbers_of }
import ./sim/space { Vector }

// `points` lie along the middle of the shape's line, in the view box's centimeters.
pub data Shape { class: Text, points: List<Vector> }

const traced: List<Text> = ["frame", "pane", "push-plate", "body", "face", "feet", "hands", "arms"]

// The shapes in one element, once its transforms and those of all that it's inside are applied.
pub fn shapes_of(tab: BrowserTab, selector: Str) -> List<Shape> {
  shapes_under(tab, selector, transform_around(tab, selector))
}

// The same for a single path or text, whatever its class.
pub fn shape_of(tab: BrowserTab, selector: Str) -> Shape {
  transform = transform_around(tab, selector) + transform_of(tab, selector)
  Shape { class: "", points: transformed(points_of(tab, selector), transform) }
}

fn transform_around(tab: BrowserTab, selector: Str) -> Text {
  var transform = ""
  for depth in 0..tab.count(css("#stage :has(:is({selector}))")) {
    transform += transform_of(tab, "#stage > " + "* > ".repeat(depth) + ":has(:is({selector}))")
  }

  transform
}

// The shapes in each of the siblings that have a class.
pub fn shapes_of_each(tab: BrowserTab, class: Str) -> List<Shape> {
  List
    .filled_by(tab.count(css(".{class}")), n => n + 1)
    .flat_map(n => shapes_of(tab, ":nth-child({n} of .{class})"))
}

// The top left and bottom right corners of each match, in the view box's centimeters. These come
// from Chromium's layout, so they include whatever a style sheet has done.
pub fn laid_out(tab: BrowserTab, selector: Str) -> List<[Vector; 2]> {
  (stage, view_box) = (tab.bounding_box(css("#stage")), numbers_of(tab, "#stage", "viewBox"))
  scale = min(stage.width / view_box[2], stage.height / view_box[3])
  axle = Vector { x: stage.x + stage.width / 2.0, y: stage.y + stage.height / 2.0 }
  tab.bounding_boxes(css(selector)).map(box => {
    top_left = (Vector { x: box.x, y: box.y } - axle) / scale
    [top_left, top_left + Vector { x: box.width, y: box.height } / scale]
  })
}

// How far a box is from being the smallest one that holds some points.
pub fn misfit(box: [Vector; 2], points: [Vector]) -> F64 {
  var low = points[0], high = points[0]
  for point in points {
    low = Vector { x: min(low.x, point.x), y: min(low.y, point.y) }
    high = Vector { x: max(high.x, point.x), y: max(high.y, point.y) }
  }

  max(box[0].distance_to(low), box[1].distance_to(high))
}

fn shapes_under(tab: BrowserTab, selector: Str, outer_transform: Str) -> List<Shape> {
  transform = outer_transform + transform_of(tab, selector)
  classes = tab.attribute(css(selector), "class") else ""
  if traced.first_where(name => classes.words().list().has(name)) is some(class) {
    return [Shape { class, points: transformed(points_of(tab, selector), transform) }]
  }

  var shapes = List<Shape>()
  for n in 1..=tab.count(css("{selector} > *")) {
    shapes += shapes_under(tab, "{selector} > :nth-child({n})", transform)
  }

  shapes
}

fn transform_of(tab: BrowserTab, selector: Str) -> Text {
  tab.attribute(css(selector), "transform") else ""
}

fn points_of(tab: BrowserTab, selector: Str) -> List<Vector> {
  if tab.attribute(css(selector), "d") is some(path) { return points_along(path) }
  circle = measures_of(tab, selector, ["cx", "cy", "r"])
  if circle[2] == 0.0 { return [pair_at(measures_of(tab, selector, ["x", "y"]), 0)] }
  List.filled_by(16, n => pair_at(circle, 0) + turned(Vector { x: circle[2] }, F64(n) * tau / 16.0))
}

fn measures_of(tab: BrowserTab, selector: Str, attributes: [Str]) -> List<F64> {
  attributes.map(name => numbers_in(tab.attribute(css(selector), name) else "0")[0])
}

fn transformed(take points: List<Vector>, transform: Str) -> List<Vector> {
  for step in reverse transform.split(')').list() {
    if step.is_blank() { continue }
    by = numbers_in(step)
    for edit point in points {
      point = match step.cut('(').0.trim() {
        "translate" => point + pair_at(by, 0)
        "rotate" if by.size == 1 => turned(point, by[0].to_radians())
        "scale" => Vector { x: point.x * by[0], y: point.y * by[by.size - 1] }
        else => panic("this reader doesn't know that transform")
      }
    }
  }

  points
}

fn points_along(path: Str) -> List<Vector> {
  words = path.words().list()
  var points = List<Vector>()
  for n, command in words {
    if command.to_float() is not none { continue }
    given = words[n + 1..min(n + 8, words.size)].filter_map(word => word.to_float())
    pen = points.last() else Vector {}
    match command {
      "M" | "L" => points.push(pair_at(given, 0))
      "m" | "l" => points.push(pen + pair_at(given, 0))
      "V" => points.push(Vector { x: pen.x, y: given[0] })
      "v" => points.push(pen + Vector { y: given[0] })
      "h" => points.push(pen + Vector { x: given[0] })
      "Q" => points.extend([
        (pen + pair_at(given, 0) * 2.0 + pair_at(given, 2)) / 4.0,
        pair_at(given, 2),
      ])
      "A" => points.extend([middle_of_arc(pen, given), pair_at(given, 5)])
      "Z" => {}
      else => panic("this reader doesn't know that command")
    }
  }

  points
}

fn middle_of_arc(from: Vector, given: [F64]) -> Vector {
  (radius, is_large, is_clockwise) = (given[0], given[3] == 1.0, given[4] == 1.0)
  half_chord = (pair_at(given, 5) - from) / 2.0
  to_center = (radius * radius - half_chord.dot(half_chord)).sqrt()
  height = if is_large { radius + to_center } else { radius - to_center }
  from
    + half_chord
    + turned(half_chord, if is_clockwise { -tau / 4.0 } else { tau / 4.0 }).with_length(height)
}

fn pair_at(numbers: [F64], at: Int) -> Vector { Vector { x: numbers[at], y: numbers[at + 1] } }

// Clockwise, on the screen.
pub fn turned(point: Vector, angle: F64) -> Vector {
  (sin, cos) = (angle.sin(), angle.cos())
  Vector { x: point.x * cos - point.y * sin, y: point.x * sin + point.y * cos }
}

test "the reader follows SVG's order of transforms, and its flags for arcs" {
  moved = transformed([Vector { x: 1.0 }], "translate(10 20) rotate(90) scale(3 1)")
  expect moved[0].distance_to(Vector { x: 10.0, y: 23.0 }) < 1e-9
  for (flags, y) in [("0 1", -2.0), ("0 0", 2.0), ("1 1", -8.0)] {
    expect points_along("M -4 0 A 5 5 0 {flags} 4 0")[1].distance_to(Vector { y }) < 1e-9
  }
}

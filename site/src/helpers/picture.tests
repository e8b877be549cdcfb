// Reads the stage back as shapes, from nothing but what's on the page.
import math { tau }
import test_tabs { BrowserTab, css }
import ../sim/space { Vector }
import ./reading { numbers_in, numbers_of }

// `points` lie along the middle of the shape's line, in the view box's centimeters.
pub data Shape { class: Text, points: List<Vector> }

// All the shapes in one element, once its transforms and those of all that it's inside are applied.
// Each curve of a path is followed in `steps` steps.
pub fn shapes_of(tab: BrowserTab, selector: Str, steps: Int = 2) -> List<Shape> {
  shapes_under(tab, selector, transform_around(tab, selector), steps)
}

// The same for a single path or text.
pub fn shape_of(tab: BrowserTab, selector: Str) -> Shape { shapes_of(tab, selector)[0] }

fn transform_around(tab: BrowserTab, selector: Str) -> Text {
  var transform = ""
  for depth in 0..tab.count(css("#stage :has(:is({selector}))")) {
    transform += transform_of(tab, "#stage > " + "* > ".repeat(depth) + ":has(:is({selector}))")
  }

  transform
}

// The shapes in each of the siblings that have a class.
pub fn shapes_of_each(tab: BrowserTab, class: Str) -> List<Shape> {
  List
    .filled_by(tab.count(css(".{class}")), n => n + 1)
    .flat_map(n => shapes_of(tab, ":nth-child({n} of .{class})"))
}

// The top left and bottom right corners of each match, in the view box's centimeters. These come
// from Chromium's layout, so they include whatever a style sheet has done.
pub fn laid_out(tab: BrowserTab, selector: Str) -> List<[Vector; 2]> {
  (stage, view_box) = (tab.bounding_box(css("#stage")), numbers_of(tab, "#stage", "viewBox"))
  scale = min(stage.width / view_box[2], stage.height / view_box[3])
  axle = Vector { x: stage.x + stage.width / 2.0, y: stage.y + stage.height / 2.0 }
  tab.bounding_boxes(css(selector)).map(box => {
    top_left = (Vector { x: box.x, y: box.y } - axle) / scale
    [top_left, top_left + Vector { x: box.width, y: box.height } / scale]
  })
}

// How far a box is from being the smallest one that holds some points.
pub fn misfit(box: [Vector; 2], points: [Vector]) -> F64 {
  var low = points[0], high = points[0]
  for point in points {
    low = Vector { x: min(low.x, point.x), y: min(low.y, point.y) }
    high = Vector { x: max(high.x, point.x), y: max(high.y, point.y) }
  }

  max(box[0].distance_to(low), box[1].distance_to(high))
}

fn shapes_under(tab: BrowserTab, selector: Str, outer_transform: Str, steps: Int) -> List<Shape> {
  transform = outer_transform + transform_of(tab, selector)
  children = tab.count(css("{selector} > *"))
  if children == 0 {
    class = tab.attribute(css(selector), "class") else ""
    return [Shape { class, points: transformed(points_of(tab, selector, steps), transform) }]
  }

  var shapes = List<Shape>()
  for n in 1..=children {
    shapes += shapes_under(tab, "{selector} > :nth-child({n})", transform, steps)
  }

  shapes
}

fn transform_of(tab: BrowserTab, selector: Str) -> Text {
  tab.attribute(css(selector), "transform") else ""
}

fn points_of(tab: BrowserTab, selector: Str, steps: Int) -> List<Vector> {
  if tab.attribute(css(selector), "d") is some(path) { return points_along(path, steps) }
  if has_tag(tab, selector, "text") { return [pair_at(measures_of(tab, selector, ["x", "y"]), 0)] }

  expect has_tag(tab, selector, "circle, ellipse")
  (across, down) = if has_tag(tab, selector, "circle") { ("r", "r") } else { ("rx", "ry") }
  oval = measures_of(tab, selector, ["cx", "cy", across, down])
  List.filled_by(32, n => {
    pair_at(oval, 0) + stretched(Vector.toward(F64(n) * tau / 32.0), oval[2], oval[3])
  })
}

fn has_tag(tab: BrowserTab, selector: Str, tags: Str) -> Bool {
  tab.count(css("{selector}:is({tags})")) == 1
}

fn measures_of(tab: BrowserTab, selector: Str, attributes: [Str]) -> List<F64> {
  attributes.map(name => numbers_in(tab.attribute(css(selector), name) else "0")[0])
}

fn transformed(take points: List<Vector>, transform: Str) -> List<Vector> {
  for step in reverse transform.split(')').list() {
    if step.is_blank() { continue }
    by = numbers_in(step)
    for edit point in points {
      point = match step.cut('(').0.trim() {
        "translate" => point + pair_at(by, 0)
        "rotate" if by.size == 1 => turned(point, by[0].to_radians())
        "scale" => stretched(point, by[0], by[by.size - 1])
        else => panic("this reader doesn't know that transform")
      }
    }
  }

  points
}

fn points_along(path: Str, steps: Int) -> List<Vector> {
  words = path.words().list()
  shares = List.filled_by(steps, n => F64(n + 1) / F64(steps))
  var points = List<Vector>()
  for n, command in words {
    if command.to_float() is not none { continue }
    given = words[n + 1..min(n + 8, words.size)].filter_map(word => word.to_float())
    pen = points.last() else Vector {}
    origin = if command == command.lower_ascii() { pen } else { Vector {} }
    match command.upper_ascii() {
      "M" | "L" => points.push(origin + pair_at(given, 0))
      "H" => points.push(Vector { x: origin.x + given[0], y: pen.y })
      "V" => points.push(Vector { x: pen.x, y: origin.y + given[0] })
      "Q" => for share in shares {
        (control, to) = (origin + pair_at(given, 0), origin + pair_at(given, 2))
        points.push(between(between(pen, control, share), between(control, to, share), share))
      }
      "A" => points += shares.map(share => on_arc(pen, origin + pair_at(given, 5), given, share))
      "Z" => {}
      else => panic("this reader doesn't know that command")
    }
  }

  points
}

// This works on the ellipse squeezed to a circle of radius 1, which grows if it's too small.
fn on_arc(from: Vector, to: Vector, given: [F64], share: F64) -> Vector {
  [across, down, tilt, large, clockwise, ..] = given else panic("the arc is cut short")
  expect tilt == 0.0
  half_chord = stretched((to - from) / 2.0, 1.0 / across, 1.0 / down)
  short_way = 2.0 * min(half_chord.length(), 1.0).asin()
  angle = (if large == 1.0 { tau - short_way } else { short_way }).copysign(clockwise - 0.5)
  center = half_chord + turned(half_chord, tau / 4.0) / (angle / 2.0).tan()
  from + stretched(center + turned(-center, angle * share), across, down)
}

fn between(from: Vector, to: Vector, share: F64) -> Vector { from + (to - from) * share }

fn stretched(point: Vector, across: F64, down: F64) -> Vector {
  Vector { x: point.x * across, y: point.y * down }
}

fn pair_at(numbers: [F64], at: Int) -> Vector { Vector { x: numbers[at], y: numbers[at + 1] } }

// Clockwise, on the screen.
pub fn turned(point: Vector, angle: F64) -> Vector {
  (sin, cos) = (angle.sin(), angle.cos())
  Vector { x: point.x * cos - point.y * sin, y: point.x * sin + point.y * cos }
}

test "the reader follows SVG's order of transforms, and its flags for arcs" {
  moved = transformed([Vector { x: 1.0 }], "translate(10 20) rotate(90) scale(3 1)")
  expect moved[0].distance_to(Vector { x: 10.0, y: 23.0 }) < 1e-9
  for (flags, y) in [("0 1", -2.0), ("0 0", 2.0), ("1 1", -8.0)] {
    expect points_along("M -4 0 A 5 5 0 {flags} 4 0", 2)[1].distance_to(Vector { y }) < 1e-9
    flattened = points_along("M -4 0 a 5 2.5 0 {flags} 8 0", 4)
    expect flattened[2].distance_to(Vector { y: y / 2.0 }) < 1e-9
    expect flattened[4].distance_to(Vector { x: 4.0 }) < 1e-9
  }
}

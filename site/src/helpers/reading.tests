// Helpers that read the page back, for the page tests.
import test_tabs { BrowserTab, css }
import ../sim/space { Vector }

// All the numbers in a text, such as a transform or a path.
pub fn numbers_in(text: Str) -> List<F64> {
  text.replace("(", " ").replace(")", " ").split(' ').list().filter_map(word => word.to_float())
}

pub fn numbers_of(tab: BrowserTab, selector: Str, attribute: Str) -> List<F64> {
  numbers_in(tab.attribute(css(selector), attribute) else panic("there's no such attribute"))
}

pub fn door_degrees(tab: BrowserTab) -> F64 { numbers_of(tab, ".wings", "transform")[0] }

// The speed that the page shows, as a negative number if it says counterclockwise.
pub fn rpm(tab: BrowserTab) -> F64 {
  speed = numbers_in(tab.texts(css(".speed strong"))[0])[0]
  if tab.texts(css(".speed small")) == ["counterclockwise"] { -speed } else { speed }
}

// How many centimeters a pixel covers, going by the drum, which is 4 m across.
pub fn pixel_size(tab: BrowserTab) -> F64 { 400.0 / tab.bounding_box(css(".handle")).width }

pub fn position_of(tab: BrowserTab, who: Int) -> Vector {
  drawn_at = numbers_of(tab, "#person-{who}", "transform")
  Vector { x: drawn_at[0], y: drawn_at[1] }
}

pub fn is_at(tab: BrowserTab, who: Int, point: Vector) -> Bool {
  position_of(tab, who).distance_to(point) < 2.0
}

pub fn everyone(tab: BrowserTab) -> List<Vector> {
  List.filled_by(tab.count(css(".person")), who => position_of(tab, who))
}

pub fn all_but(tab: BrowserTab, left_out: Int) -> List<Vector> {
  var places = everyone(tab)
  _ = places.remove(left_out)
  places
}

// Whom the captions of a class are over, in a wide window. They're about 18 cm above the middle.
pub fn people_under(tab: BrowserTab, class: Str) -> List<Int> {
  List.filled_by(tab.count(css(".{class}")), n => {
    drawn_at = numbers_of(tab, ":nth-child({n + 1} of .{class})", "transform")
    below = Vector { x: drawn_at[0], y: drawn_at[1] + 18.0 }
    everyone(tab).find_where(here => here.distance_to(below) < 10.0) else panic("it's over nobody")
  })
}

pub fn meeting_point(tab: BrowserTab) -> Vector {
  drawn_at = numbers_of(tab, ".meeting-point", "transform")
  Vector { x: drawn_at[0], y: drawn_at[1] }
}

pub fn numbers_shown(tab: BrowserTab, selector: Str) -> List<Int> {
  tab.texts(css(selector)).map(text => text.to_int() else panic("it isn't a whole number"))
}

pub fn grips_lost(tab: BrowserTab) -> Int { numbers_shown(tab, ".mishaps dd")[0] }
pub fn bowled_over(tab: BrowserTab) -> Int { numbers_shown(tab, "#bowled-over")[0] }
pub fn story(tab: BrowserTab) -> Text { tab.texts(css(".story"))[0] }

// Whether each match's text is at least 11 pixels, which makes its box 12 high. The matches have to
// be inline, and on one line each.
pub fn is_legible(tab: BrowserTab, selector: Str) -> Bool {
  tab.bounding_boxes(css(selector)).all(box => box.height >= 12.0)
}

pub fn is_held(tab: BrowserTab, who: Int) -> Bool {
  tab.count(css(".band")) == 1 and tab.count(css("#person-{who} .mood-startled")) == 1
}

pub fn is_nobody_held(tab: BrowserTab) -> Bool { tab.count(css(".band, .mood-startled")) == 0 }

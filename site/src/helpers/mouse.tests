// A fresh page, and the mouse and the fingers that press on it. Points are the world's, however
// the picture is turned.
import test_tabs { BrowserTab, css, open_blank_tab, wait }
import ../sim/space { Vector }
import ./reading { position_of }

const frame = 100ms

pub type Mouse {
  pub readonly tab: BrowserTab,
  pub readonly is_upright: Bool,
  point: Vector = Vector {},
}

// Few frames make a long wait quick. A test that waits for less than a tenth needs more of them.
pub fn Mouse.new(
  width: Int,
  height: Int,
  starts_paused: Bool = false,
  has_touch_screen: Bool = false,
  frame_rate: Int = 10,
) -> Mouse {
  tab = open_blank_tab()
  if has_touch_screen { tab.add_touch_screen() }

  // Setting this at all, even to false, puts a Twin out of step once it has used the menu.
  if starts_paused { tab.set_reduced_motion(true) }
  tab.visit("/")
  tab.resize(width, height)
  tab.set_frame_rate(frame_rate)
  Mouse { tab, is_upright: height > width }
}

pub fn Mouse.resize(edit self, width: Int, height: Int) {
  @tab.resize(width, height)
  @is_upright = height > width
}

fn Mouse.in_view_box(self, point: Vector) -> (F64, F64) {
  if @is_upright { (point.y, -point.x) } else { (point.x, point.y) }
}

// The point of the world that's drawn at a point of the view box.
pub fn Mouse.in_world(self, seen: Vector) -> Vector {
  if @is_upright { Vector { x: -seen.y, y: seen.x } } else { seen }
}

pub fn Mouse.jump_to(edit self, point: Vector) {
  @point = point
  (x, y) = @in_view_box(point)
  @tab.point_at(css("#stage"), x, y)
}

pub fn Mouse.press_at(edit self, point: Vector) {
  @jump_to(point)
  @tab.pointer_down()
}

pub fn Mouse.press_on(edit self, who: Int) { @press_at(position_of(@tab, who)) }

// Moves at a steady speed, once in each frame.
pub fn Mouse.glide_to(edit self, to: Vector, time: Duration) {
  (from, steps) = (copy @point, time.ms() / frame.ms())
  for step in 1..=steps {
    @jump_to(from + (to - from) * (F64(step) / F64(steps)))
    wait(frame)
  }
}

pub fn Mouse.slide(edit self, who: Int, to: Vector) {
  @press_on(who)
  @glide_to(to, 400ms)
  @tab.pointer_up()
}

// A whole press, in which no time passes.
pub fn Mouse.flick(edit self, points: [Vector]) {
  @press_at(points[0])
  for point in points[1..] { @jump_to(point) }
  @tab.pointer_up()
}

pub fn Mouse.click_at(edit self, point: Vector) { @flick([point]) }

// A finger leaves the mouse where it is.
pub fn Mouse.put_finger_at(self, point: Vector, finger: Int = 1) {
  (x, y) = @in_view_box(point)
  @tab.finger_down(css("#stage"), x, y, finger: finger)
}

pub fn Mouse.move_finger_to(self, point: Vector, finger: Int = 1) {
  (x, y) = @in_view_box(point)
  @tab.finger_move(css("#stage"), x, y, finger: finger)
}

pub fn Mouse.tap_with_finger(self, point: Vector) {
  @put_finger_at(point)
  @tab.finger_up()
}

// No card must be open yet.
pub fn open_card(tab: BrowserTab, who: Int) {
  for _ in 0..=who { tab.press("m") }
}

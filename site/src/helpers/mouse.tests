// Helpers that drag people about on a fresh page. Points are the world's, however it's turned.
import test_tabs { BrowserTab, css, open_blank_tab, wait }
import ../sim/space { Vector }
import ./reading { position_of }

const frame = 100ms

pub type Mouse { pub readonly tab: BrowserTab, is_upright: Bool, point: Vector = Vector {} }

pub fn Mouse.new(
  width: Int,
  height: Int,
  starts_paused: Bool = false,
  has_touch_screen: Bool = false,
) -> Mouse {
  tab = open_blank_tab()
  if has_touch_screen { tab.add_touch_screen() }
  tab.set_reduced_motion(starts_paused)
  tab.visit("/")
  tab.resize(width, height)
  tab.set_frame_rate(10)
  Mouse { tab, is_upright: height > width }
}

pub fn Mouse.jump_to(edit self, point: Vector) {
  @point = point
  (x, y) = @in_view_box(point)
  @tab.point_at(css("#stage"), x, y)
}

fn Mouse.in_view_box(self, point: Vector) -> (F64, F64) {
  if @is_upright { (point.y, -point.x) } else { (point.x, point.y) }
}

pub fn Mouse.press_at(edit self, point: Vector) {
  @jump_to(point)
  @tab.pointer_down()
}

pub fn Mouse.press_on(edit self, who: Int) { @press_at(position_of(@tab, who)) }

// Moves at a steady speed, once in each frame.
pub fn Mouse.glide_to(edit self, to: Vector, time: Duration) {
  (from, steps) = (copy @point, time.ms() / frame.ms())
  for step in 1..=steps {
    @jump_to(from + (to - from) * (F64(step) / F64(steps)))
    wait(frame)
  }
}

pub fn Mouse.slide(edit self, who: Int, to: Vector) {
  @press_on(who)
  @glide_to(to, 400ms)
  @tab.pointer_up()
}

pub fn Mouse.click_at(edit self, point: Vector) {
  @press_at(point)
  @tab.pointer_up()
}

// This leaves the mouse where it is.
pub fn Mouse.tap_with_finger(self, point: Vector) {
  (x, y) = @in_view_box(point)
  @tab.finger_down(css("#stage"), x, y)
  @tab.finger_up()
}

// No card must be open yet.
pub fn open_card(tab: BrowserTab, who: Int) {
  for _ in 0..=who { tab.press("m") }
}

pub fn story(tab: BrowserTab) -> Text { tab.texts(css(".story"))[0] }

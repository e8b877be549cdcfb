// The page's state: the world, the clock that runs it, and what the controls do to it. It knows
// nothing about presses, which pointer.stet keeps.
import ./sim/cast { GroupSize }
import ./sim/flywheel { Direction }
import ./sim/space { Vector, tick_seconds }
import ./sim/world { World }

// A hidden tab gets no frames, so a longer gap than this isn't made up.
const longest_frame_seconds = 0.1

pub table Booking | label: Str  | size: GroupSize {
  minibus         | "A minibus" | 9
  coach           | "A coach"   | 21
  cruise          | "A cruise"  | 33
}

// Every visit begins with the same group, and later ones are random.
pub var scene = World(Booking.coach.size, 1)

pub var is_paused = Window.matches_media("(prefers-reduced-motion: reduce)")
pub var has_played = false
pub var followed: Int? = none

task run_clock {
  run while not @is_paused

  var last_frame = await Window.next_frame()

  // Starting half a tick in stops a frame's jitter from tipping it over a tick's edge.
  var seconds_owed = tick_seconds / 2.0
  loop {
    now = await Window.next_frame()
    seconds_owed += min((now - last_frame) / 1000.0, longest_frame_seconds)
    last_frame = now
    while seconds_owed >= tick_seconds {
      @scene.tick()
      seconds_owed -= tick_seconds
    }
  }
}

pub fn toggle_pause() { @is_paused = not @is_paused }

// A hand that's on the door stays on the new one.
pub fn book(booking: Booking) {
  has_hand_on = @scene.flywheel.has_hand_on
  @scene = World(booking.size, Random.below(1_000_000))
  if has_hand_on { grab() }
  stop_following()
}

pub fn follow(who: Int) { @followed = who }

pub fn follow_next() {
  @followed = if @followed is some(who) { (who + 1) % @scene.people.size } else { 0 }
}

pub fn stop_following() { @followed = none }

// Someone who turns the door wants to see it move.
fn start_playing() {
  @has_played = true
  @is_paused = false
}

pub fn fling(direction: Direction) {
  @scene.flywheel.fling(direction)
  start_playing()
}

pub fn drag(angle: F64) {
  @scene.flywheel.drag(angle)
  start_playing()
}

pub fn reverse() {
  @scene.flywheel.reverse()
  start_playing()
}

pub fn toss(who: Int) {
  if @scene.toss_toward_axle(who) { @is_paused = false }
}

pub fn take_collar(who: Int, pointer: Vector) { @scene.take_collar(who, pointer) }
pub fn pull_collar_to(pointer: Vector) { @scene.pull_collar_to(pointer) }
pub fn drop_collar() { @scene.drop_collar() }
pub fn release_collar() { @scene.release_collar() }

pub fn slide(who: Int, pointer: Vector) { @scene.slide(who, pointer) }

pub fn send_guide_to(point: Vector) { @scene.send_guide_to(point) }
pub fn send_guide_across() { @scene.send_guide_across() }
pub fn send_guide_along() { @scene.send_guide_to(@scene.tour.next_meeting_point()) }

pub fn grab() { @scene.flywheel.grab() }
pub fn let_go() { @scene.flywheel.let_go() }
pub fn toggle_brake() { @scene.flywheel.toggle_brake() }

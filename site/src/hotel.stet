// The page's state: the world, the clock that runs it, and what the controls do to it.
import ./sim/flywheel { Direction }
import ./sim/space { Vector, tick_seconds }
import ./sim/world { World }

// A hidden tab gets no frames, so a longer gap than this isn't made up.
const longest_frame_seconds = 0.1

pub var scene = World(21, 1)
pub var has_played = false

task run_clock {
  var last_frame = await Window.next_frame()

  // Starting half a tick in stops a frame's jitter from tipping it over a tick's edge.
  var seconds_owed = tick_seconds / 2.0
  loop {
    now = await Window.next_frame()
    seconds_owed += min((now - last_frame) / 1000.0, longest_frame_seconds)
    last_frame = now
    while seconds_owed >= tick_seconds {
      @scene.tick()
      seconds_owed -= tick_seconds
    }
  }
}

pub fn fling(direction: Direction) {
  @scene.flywheel.fling(direction)
  @has_played = true
}

pub fn drag(angle: F64) {
  @scene.flywheel.drag(angle)
  @has_played = true
}

pub fn tap(point: Vector) { @scene.send_guide_to(point) }
pub fn send_guide_across() { @scene.send_guide_across() }

pub fn grab() { @scene.flywheel.grab() }
pub fn let_go() { @scene.flywheel.let_go() }
pub fn reverse() { @scene.flywheel.reverse() }
pub fn toggle_brake() { @scene.flywheel.toggle_brake() }

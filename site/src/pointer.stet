// What a mouse or a finger does on the stage. Points are in the world's centimeters.
import ./hotel
import ./sim/space { Vector, angle_between, drum_radius }

const grabbing_distance: F64 = drum_radius + 20.0

// How far a tap may wander, and how far it may miss someone by. A finger doesn't shrink with the
// picture, so these are in pixels.
const tap_slop = 8.0
const tap_reach = 10.0

// A press on a person leaves the door alone for this long, in case it's only a tap.
const tap_time = 300ms

// Nearer to the axle than this, a small slip would be a large angle, so the hand loses leverage.
const full_leverage_distance = 60.0

type Hand = off_door | waiting | holding | at_collar

data Press {
  pointer_id: Int,
  is_mouse: Bool,
  point: Vector,
  slop: F64,
  hand: Hand,
  is_on_person: Bool,
  has_moved: Bool = false,
}

var press: Press? = none

pub live is_holding_door = @press is some(held) and held.hand == :holding

// During a pause, a press that picked someone can only slide them, wherever they are.
live is_setting_up = hotel.is_paused and @press is some(held) and held.is_on_person

tested claim if @is_setting_up { not hotel.scene.flywheel.has_hand_on }

// The first finger keeps the door or the collar, and any others are ignored.
pub fn down(pointer_id: Int, is_mouse: Bool, point: Vector, pixel_size: F64) {
  if @press is some(first) and first.pointer_id != pointer_id { return }

  // If the last press's release was lost, its hand is still on the door or a collar.
  release()
  is_on_door = point.length() < grabbing_distance
  hotel.aim_at(point, tap_reach * pixel_size, is_on_door)
  hand: Hand = if hotel.is_aimed_at_walker and point.length() >= drum_radius {
    :at_collar
  } else if is_on_door {
    :waiting
  } else {
    :off_door
  }

  is_on_person = hotel.is_aimed_at_person
  @press = Press { pointer_id, is_mouse, point, slop: tap_slop * pixel_size, hand, is_on_person }
  if is_on_person { take_hold_after_tap_time() } else { take_hold() }
}

action take_hold_after_tap_time() {
  restart if running

  await sleep(tap_time)
  take_hold()
}

fn take_hold() {
  if @is_setting_up { return }
  if edit @press is some(last) and last.hand == :waiting {
    last.hand = :holding
    hotel.grab()
  }
}

// A press can outlast the pause or the play that it began in.
task follow_pause {
  restart on hotel.is_paused

  if not hotel.is_paused {
    take_hold_after_tap_time()
  } else if edit @press is some(last) and last.is_on_person and last.hand == :holding {
    last.hand = if last.has_moved { :off_door } else { :waiting }
    hotel.let_go()
  }
}

pub fn move(pointer_id: Int, point: Vector) {
  last = @press else return
  if last.pointer_id != pointer_id { return }
  if not last.has_moved and last.point.distance_to(point) < last.slop { return }

  hand: Hand = if @is_setting_up { :at_collar } else { last.hand }
  @press = Press { ..last, point, hand, has_moved: true }
  if hand == :at_collar {
    // Only the start of a drag takes the collar, so once that's lost the rest does nothing.
    if last.has_moved { hotel.pull_collar_to(point) } else { hotel.take_collar(point) }
  } else if hand != :off_door {
    take_hold()
    leverage = min(((last.point + point) / 2.0).length() / full_leverage_distance, 1.0)
    hotel.drag(angle_between(last.point.bearing(), point.bearing()) * leverage)
  }
}

pub fn up(pointer_id: Int) {
  last = @press else return
  if last.pointer_id != pointer_id { return }
  if not last.has_moved { hotel.tap() }
  hotel.release_collar()
  release()
}

pub fn cancel(pointer_id: Int) {
  if @press is some(last) and last.pointer_id == pointer_id { release() }
}

// Ends any press, with no tap and no toss. The rest of it does nothing.
pub fn release() {
  @press = none
  hotel.let_go()
  hotel.drop_collar()
}

// A button that's let go in another window is never reported. A resize moves the world under the
// pointer, which would pass for a drag.
task release_if_interrupted {
  loop {
    await Window.wait_for(["blur", "resize"])
    release()
  }
}

// The pointer isn't followed behind another tab, or under the browser's menu. A finger asks for the
// menu just by keeping still, so its press goes on.
task drop_collar_if_covered {
  loop {
    await Window.wait_for(["visibilitychange", "contextmenu"])
    hotel.drop_collar()
    if @press is some(last) and last.is_mouse and (last.hand == :at_collar or @is_setting_up) {
      release()
    }
  }
}

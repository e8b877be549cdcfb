// What a mouse or a finger does on the stage. Points are in the world's centimeters.
import ./hotel
import ./sim/space { Vector, angle_between, drum_radius }

const grabbing_distance: F64 = drum_radius + 20.0

// How far a tap may wander, and how far it may miss someone by. A finger doesn't shrink with the
// picture, so these are in pixels.
const tap_slop = 8.0
const tap_reach = 10.0

// Nearer to the axle than this, a small slip would be a large angle, so the hand loses leverage.
const full_leverage_distance = 60.0

data Press { pointer_id: Int, point: Vector, slop: F64, is_on_door: Bool, has_moved: Bool = false }

var press: Press? = none

pub live is_holding_door = @press is some(held) and held.is_on_door

// The first finger keeps the door, and any others are ignored.
pub fn down(pointer_id: Int, point: Vector, pixel_size: F64) {
  if @press is some(first) and first.pointer_id != pointer_id { return }
  is_on_door = point.length() < grabbing_distance
  @press = Press { pointer_id, point, slop: tap_slop * pixel_size, is_on_door }
  hotel.aim_at(point, tap_reach * pixel_size, is_on_door)
  if is_on_door { hotel.grab() }
}

pub fn move(pointer_id: Int, point: Vector) {
  last = @press else return
  if last.pointer_id != pointer_id { return }
  if not last.has_moved and last.point.distance_to(point) < last.slop { return }

  if last.is_on_door {
    leverage = min(((last.point + point) / 2.0).length() / full_leverage_distance, 1.0)
    hotel.drag(angle_between(last.point.bearing(), point.bearing()) * leverage)
  }

  @press = Press { ..last, point, has_moved: true }
}

pub fn up(pointer_id: Int) {
  last = @press else return
  if last.pointer_id != pointer_id { return }
  if not last.has_moved { hotel.tap() }
  release()
}

pub fn cancel(pointer_id: Int) {
  if @press is some(last) and last.pointer_id == pointer_id { release() }
}

fn release() {
  @press = none
  hotel.let_go()
}

// A button that's let go in another window is never reported. A resize moves the world under the
// pointer, which would pass for a drag.
task release_if_interrupted {
  loop {
    await Window.wait_for(["blur", "resize"])
    release()
  }
}

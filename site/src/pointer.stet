// Follows a mouse or a finger on the stage, and does to the hotel what the state of its press says.
// Points are in the world's centimeters.
import ./hotel
import ./picking
import ./press { Device, Interruption, Playback, Press }
import ./sim/space { Vector, angle_between }

// How far a tap may wander, and how far it may miss someone by. A finger doesn't shrink with the
// picture, so these are in pixels.
const tap_slop = 8.0
const tap_reach = 10.0

// A press on a person leaves the door alone for this long, in case it's only a tap.
const tap_time = 300ms

// Nearer to the axle than this, a small slip would be a large angle, so the hand loses leverage.
const full_leverage_distance = 60.0

// A move of less than `slop` from `point` is ignored. There's no slop once a drag has begun.
data Pointer { id: Int, device: Device, point: Vector, slop: F64, press: Press }

var active: Pointer? = none

live playback: Playback = if hotel.is_paused { :paused } else { :playing }

pub live is_holding_door = @active is some(pointer) and pointer.press.has_door()
pub live slid: Int? = if @active?.press is some(:sliding(who)) { who } else { none }

tested claim hotel.scene.flywheel.has_hand_on == @is_holding_door
tested claim if hotel.scene.tug is some(held) { @active?.press == some(:tugging(held.who)) }
tested claim if @slid is not none { hotel.is_paused }

// During a pause, a press that picked someone never has the door.
tested claim if hotel.is_paused and hotel.scene.flywheel.has_hand_on {
  @active?.press is some(:on_bare_door)
}

// The first pointer keeps the stage until its press ends, and any others are ignored.
pub fn down(id: Int, device: Device, point: Vector, pixel_size: F64) {
  if @active is some(first) and first.id != id { return }

  // If the last press's release was lost, it still has the door or a collar.
  change_to(none)

  // People move on during a press, so whom it picks is settled as it lands.
  picked = picking.person_at(hotel.scene.people, point, tap_reach * pixel_size)
  is_riding = picked is some(who) and hotel.scene.people[who].place is :door(_)
  landed = press.landing_at(point, picked, is_riding)
  @active = Pointer { id, device, point, slop: tap_slop * pixel_size, press: landed }
  if landed.has_door() { hotel.grab() } else { wait_out_tap() }
}

action wait_out_tap() {
  restart if running

  await sleep(tap_time)
  if @active is some(pointer) { change_to(press.after_wait(pointer.press, @playback)) }
}

pub fn move(id: Int, point: Vector) {
  last = @active else return
  if last.id != id or last.point.distance_to(point) < last.slop { return }

  @active = Pointer { ..last, point, slop: 0.0 }
  next = press.after_move(last.press, @playback)
  change_to(next)
  match next {
    :turning | :on_bare_door => hotel.drag(angle_dragged(last.point, point))
    :tugging(who) if last.press is :on_walker(_) => hotel.take_collar(who, point)
    :tugging(_) => hotel.pull_collar_to(point)
    :sliding(who) => hotel.slide(who, point)
    else => {}
  }
}

fn angle_dragged(from: Vector, to: Vector) -> F64 {
  leverage = min(((from + to) / 2.0).length() / full_leverage_distance, 1.0)
  angle_between(from.bearing(), to.bearing()) * leverage
}

// Of all the ways for a press to end, only this one can be a tap or a toss.
pub fn up(id: Int) {
  last = @active else return
  if last.id != id { return }
  match last.press {
    :on_floor(point) => hotel.send_guide_to(point)
    :on_walker(who) | :on_rider(who) | :waiting(some(who)) | :holding(some(who)) =>
      hotel.follow(who)
    :tugging(_) => hotel.release_collar()
    else => {}
  }

  change_to(none)
}

pub fn cancel(id: Int) {
  if @active?.id == id { interrupt(:cutoff) }
}

pub fn interrupt(what: Interruption) {
  last = @active else return
  change_to(press.after(what, last.press, last.device, @playback))
}

// Takes hold of the door, or lets go of it or of a collar, to suit. With none, the press ends.
fn change_to(next: Press?) {
  last = @active else return
  @active = next.map(state => Pointer { ..last, press: state })
  if @is_holding_door and not last.press.has_door() { hotel.grab() }
  if last.press.has_door() and not @is_holding_door { hotel.let_go() }
  if last.press is :tugging(_) and next is not some(:tugging(_)) { hotel.drop_collar() }
}

// A press can outlast the pause or the play that it began in. One that's waiting starts its wait
// afresh when play goes on.
task watch_pause {
  restart on hotel.is_paused

  if hotel.is_paused {
    interrupt(:pause)
  } else {
    interrupt(:play)
    wait_out_tap()
  }
}

// A button that's let go in another window is never reported. A resize moves the world under the
// pointer, which would pass for a drag.
task watch_window {
  loop {
    await Window.wait_for(["blur", "resize"])
    interrupt(:cutoff)
  }
}

// The pointer isn't followed behind another tab, or under the browser's menu.
task watch_covers {
  loop {
    await Window.wait_for(["visibilitychange", "contextmenu"])
    interrupt(:cover)
  }
}

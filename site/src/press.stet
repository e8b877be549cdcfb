// The states that a press on the stage can be in, and what takes it from one to the next.
// pointer.stet keeps the press, and does to the hotel what its state says.
import ./sim/space { Vector, drum_radius }

// A press takes hold of the door from this near to the axle.
const grabbing_distance: F64 = drum_radius + 20.0

// The first five can still be taps. `who` is the person who was picked as the press landed, and is
// none once their group has left.
pub type Press =
  | on_floor(point: Vector)
  | on_walker(who: Int)  // It's outside the drum, on someone who isn't riding.
  | on_rider(who: Int)   // It's on a rider, but is out of the door's reach.
  | waiting(who: Int?)   // It's on both someone and the door, which it leaves alone for a moment.
  | holding(who: Int?)   // That moment has passed, so it has the door.
  | turning              // It was waiting or holding, and has become a drag on the door.
  | on_bare_door         // It picked nobody, so it has the door whether or not it moves.
  | tugging(who: Int)    // The world may have let the collar slip since.
  | sliding(who: Int)    // This only lasts as long as the pause.
  | spent(Aim)           // It does nothing more, except to keep other pointers off until it ends.

// What a spent press was last meant for. That only decides whether a cover ends it.
pub type Aim = floor | door | person

pub type Playback = playing | paused
pub type Device = mouse | finger

// A cover is the browser's menu or another tab. A cutoff is Help, a resize, a loss of focus or a
// canceled touch.
pub type Interruption = pause | play | new_group | cover | cutoff

pub fn landing_at(point: Vector, picked: Int?, is_riding: Bool) -> Press {
  is_on_door = point.length() < grabbing_distance
  match picked {
    some(who) if not is_riding and point.length() >= drum_radius => :on_walker(who)
    some(who) => if is_on_door { :waiting(who) } else { :on_rider(who) }
    none => if is_on_door { :on_bare_door } else { :on_floor(point) }
  }
}

pub fn Press.has_door(self) -> Bool { self is :holding(_) | :turning | :on_bare_door }

// The press has lasted too long to be a quick tap.
pub table after_wait(press: Press, playback: Playback) -> Press {
  :waiting(who) | :playing => :holding(who)
  else                     => press
}

// The pointer has moved too far for a tap, or has moved again since.
pub table after_move(press: Press, playback: Playback) -> Press {
  :on_floor(_)                      | _        => :spent(:floor)
  :on_walker(who)                   | :playing => :tugging(who)
  :on_rider(_)                      | :playing => :spent(:door)
  :waiting(_) or :holding(_)        | :playing => :turning
  :on_walker(who) or :on_rider(who) | :paused  => :sliding(who)
  :waiting(some(who))               | :paused  => :sliding(who)
  :waiting(none) or :spent(:door)   | :paused  => :spent(:person)
  else                                         => press
}

// This is none if the press ends, which it then does with no tap and no toss. A finger asks for the
// browser's menu just by keeping still, so a cover only takes away the person whom it's dragging.
pub table after(what: Interruption, press: Press, device: Device, playback: Playback) -> Press? {
  :pause     | :tugging(_)                      | _       | _ => :spent(:person)
  :pause     | :holding(who)                    | _       | _ => :waiting(who)
  :pause     | :turning                         | _       | _ => :spent(:door)
  :play      | :sliding(_)                      | _       | _ => :spent(:person)
  :new_group | :on_floor(_)                     | _       | _ => :spent(:floor)
  :new_group | :on_walker(_)                    | _       | _ => :spent(:person)
  :new_group | :on_rider(_)                     | _       | _ => :spent(:door)
  :new_group | :waiting(_)                      | _       | _ => :waiting(none)
  :new_group | :holding(_)                      | _       | _ => :holding(none)
  :new_group | :tugging(_) or :sliding(_)       | _       | _ => :spent(:person)
  :cover     | :tugging(_) or :sliding(_)       | :finger | _ => :spent(:person)
  :cover     | :tugging(_) or :sliding(_)       | :mouse  | _ => none
  :cover     | :on_walker(_) or :spent(:person) | :mouse  | _ => none
  :cover     | :on_rider(_) or :spent(:door)    | :mouse  | :paused => none
  :cover     | :waiting(_)                      | :mouse  | :paused => none
  :cutoff    | _                                | _       | _ => none
  else => press
}

pub proof fn a_spent_press_stays_spent(
  aim: Aim,
  what: Interruption,
  device: Device,
  playback: Playback,
) {
  claim after_wait(:spent(aim), playback) is :spent(_)
  claim after_move(:spent(aim), playback) is :spent(_)
  claim after(what, :spent(aim), device, playback) is none | some(:spent(_))
}

// The door's weight, and the ways to drive it. A spin is in radians a second, clockwise.
import math { tau }
import ../rules/plan { Turn }
import ./space { tick_seconds }

// This is about the inertia of twenty-seven adults riding in the door.
const inertia = 450_000.0

// With true physics, throwing out ten riders would use up a whole fling. That's no fun, so a door
// feels only half of each shove at this spin, and less the faster it goes.
const shrugging_spin = 1.3

const top_spin = tau
const fling_spin = tau * 15.0 / 60.0
const least_reverse_spin = tau * 6.0 / 60.0

// Air slows the door in proportion to its spin. The rest are in radians a second, each second.
const air_drag = 0.22
const bearing_friction = 0.025
const brake_friction = 10.0
const arm_strength = 16.0
const least_slowing = 6.5

// A hand pulls the door toward a spin that's in proportion to how far ahead of it the hand is.
const spin_per_lead = 6.0
const hand_firmness = 18.0

// A crowd can inch the door along under a hand, but no faster than a clock's second hand goes.
const creeping_spin = tau / 60.0

// The claims have their own figure, so that a change to the one above can't loosen them.
const one_rpm = 0.10472

pub type Direction = clockwise | counterclockwise

// `lead` is the angle by which the hand is ahead of the door.
type Drive = free | braked | flung(spin: F64) | held(lead: F64)

pub type Flywheel {
  pub readonly spin: F64 = 0.0,
  pub readonly has_hand_on: Bool = false,
  drive: Drive = :free,
}
  // The door never runs free under a hand.
  claim not (@has_hand_on and @drive is :free)

pub fn Direction.sign(self) -> F64 {
  if self == :clockwise { 1.0 } else { -1.0 }
}

pub fn Flywheel.new() -> Flywheel { Flywheel {} }

pub fn Flywheel.rpm(self) -> F64 { @spin.abs() * 60.0 / tau }
pub fn Flywheel.is_braked(self) -> Bool { @drive is :braked }

pub spec fn Flywheel.is_stopped_by_brake(self) -> Bool { @drive is :braked and @spin == 0.0 }

spec fn Flywheel.is_held_still(self) -> Bool { @drive is :held(lead) and lead == 0.0 }

pub spec fn Flywheel.is_held_to_a_creep(self) -> Bool {
  @is_held_still() and @spin.abs() <= one_rpm
}

// A door loses over half an rpm in each tick, until the brake has stopped it or a still hand has it
// down to a creep. That takes at most a second.
pub spec fn Flywheel.has_slowed_from(self, before: Flywheel) -> Bool {
  slowed = before.spin.abs() - 0.053
  if before.is_braked() and before.spin.abs() <= top_spin {
    @is_braked() and @spin.abs() <= max(slowed, 0.0)
  } else if before.is_held_still() and before.spin.abs() <= top_spin {
    @is_held_still() and @spin.abs() <= max(slowed, one_rpm)
  } else {
    true
  }
}

// What's left of a drag's pull never grows, and against it the door goes at no more than a creep.
pub spec fn Flywheel.has_followed_hand_from(self, before: Flywheel) -> Bool {
  :held(lead) = before.drive else return true
  if not (lead.abs() <= tau and before.spin.abs() <= top_spin) { return true }
  :held(left) = @drive else return false
  if lead >= 0.0 {
    0.0 <= left <= lead and (before.spin < -one_rpm or @spin >= -one_rpm)
  } else {
    lead <= left <= 0.0 and (before.spin > one_rpm or @spin <= one_rpm)
  }
}

// A door that's all but still counts as going counterclockwise, which is how people push it.
pub fn Flywheel.direction(self) -> Direction {
  if @spin > 0.05 { :clockwise } else { :counterclockwise }
}

// How far the door turns in a tick at this spin.
pub fn Flywheel.turn(self) -> Turn { space.plan_angle(@spin * tick_seconds) }

// Flings in one direction add up, and one against the spin overpowers it.
pub fn Flywheel.fling(edit self, direction: Direction) {
  head_start = max(0.0, @coming_spin() * direction.sign())
  @drive = :flung(min(head_start + fling_spin, top_spin) * direction.sign())
}

pub fn Flywheel.reverse(edit self) {
  // However slowly the door was going, it's sent the other way.
  claim if old @coming_spin() > 0.0 { @coming_spin() < 0.0 }
  claim if old @coming_spin() < 0.0 { @coming_spin() > 0.0 }

  speed = max(@coming_spin().abs(), least_reverse_spin)
  @drive = :flung(if @coming_spin() > 0.0 { -speed } else { speed })
}

// A fling takes a moment, and a second one builds on where the first was going.
fn Flywheel.coming_spin(self) -> F64 {
  if @drive is :flung(spin) { spin } else { @spin }
}

pub fn Flywheel.toggle_brake(edit self) {
  claim @is_braked() != old @is_braked()

  @drive = if @is_braked() { @idle_drive() } else { :braked }
}

// A hand that has stayed on the door takes hold again when the brake comes off or a fling ends.
fn Flywheel.idle_drive(self) -> Drive {
  if @has_hand_on { :held(0.0) } else { :free }
}

// Only a drag takes the brake off, and a touch doesn't.
pub fn Flywheel.grab(edit self) {
  claim if old @is_braked() { @is_braked() } else { @is_held_still() }

  if not @is_braked() { @drive = :held(0.0) }
  @has_hand_on = true
}

pub fn Flywheel.drag(edit self, angle: F64) {
  lead = if @drive is :held(so_far) { so_far } else { 0.0 }
  longest_lead = top_spin / spin_per_lead
  @drive = :held((lead + angle).clamp(-longest_lead, longest_lead))
}

// A hand that's still pulling follows through, so a quick flick is enough for a heavy door.
pub fn Flywheel.let_go(edit self) {
  @has_hand_on = false
  :held(lead) = @drive else return
  wanted = lead * spin_per_lead
  @drive = if (wanted - @spin) * lead > 0.0 { :flung(wanted) } else { :free }
}

// `torque` is the sum of the shoves on the wings.
pub fn Flywheel.tick(edit self, torque: F64) {
  // These hold however hard the shoves are.
  claim if old @is_stopped_by_brake() { @is_stopped_by_brake() }
  claim if old @is_held_to_a_creep() { @is_held_to_a_creep() }
  claim @has_slowed_from(old self)
  claim @has_followed_hand_from(old self)
  claim not (@spin.abs() > top_spin)

  (least, most) = @spin_limits()
  felt = torque / (1.0 + (@spin / shrugging_spin).powi(2))
  @spin += (felt / inertia - @spin * air_drag) * tick_seconds
  match @drive {
    :free => @approach(0.0, bearing_friction)
    :braked => @approach(0.0, brake_friction)
    :flung(spin) => {
      @approach(spin, arm_strength)
      if @spin == spin { @drive = @idle_drive() }
    }
    :held(lead) => @follow_hand(lead)
  }

  @spin = min(max(@spin, least), most).clamp(-top_spin, top_spin)
}

// Shoves can't keep a braked door going, or a held one more than a creep faster than the hand.
fn Flywheel.spin_limits(self) -> (F64, F64) {
  (least, most) = match @drive {
    :braked => (0.0, 0.0)
    :held(lead) => (
      min(lead, 0.0) * spin_per_lead - creeping_spin,
      max(lead, 0.0) * spin_per_lead + creeping_spin,
    )
    :free | :flung(_) => (-top_spin, top_spin)
  }

  step = least_slowing * tick_seconds
  (min(least, @spin + step), max(most, @spin - step))
}

fn Flywheel.follow_hand(edit self, lead: F64) {
  wanted = lead * spin_per_lead
  @approach(wanted, min((wanted - @spin).abs() * hand_firmness, arm_strength))

  // The door catches up with the hand, but slides past it, so a still hand acts as a brake.
  @drive = :held((lead - @spin * tick_seconds).clamp(min(lead, 0.0), max(lead, 0.0)))
}

fn Flywheel.approach(edit self, spin: F64, acceleration: F64) {
  step = acceleration * tick_seconds
  @spin = spin.clamp(@spin - step, @spin + step)
}

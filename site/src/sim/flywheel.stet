// The door's weight, and the ways to drive it. A spin is in radians a second, clockwise.
import math { tau }
import ../rules/plan { Turn }
import ./space { tick_seconds }

// This is about the inertia of twenty-seven adults riding in the door.
const inertia = 450_000.0

// With true physics, throwing out ten riders would use up a whole fling. That's no fun, so a door
// feels only half of each shove at this spin, and less the faster it goes.
const shrugging_spin = 1.3

const top_spin = tau
const fling_spin = tau * 15.0 / 60.0
const least_reverse_spin = tau * 6.0 / 60.0

// Air slows the door in proportion to its spin. The rest are in radians a second, each second.
const air_drag = 0.22
const bearing_friction = 0.025
const brake_friction = 10.0
const arm_strength = 16.0

// A hand pulls the door toward a spin that's in proportion to how far ahead of it the hand is.
const spin_per_lead = 6.0
const hand_firmness = 18.0

pub type Direction = clockwise | counterclockwise

// `lead` is the angle by which the hand is ahead of the door.
type Drive = free | braked | flung(spin: F64) | held(lead: F64)

pub type Flywheel { pub readonly spin: F64 = 0.0, drive: Drive = :free }

pub fn Direction.sign(self) -> F64 {
  if self == :clockwise { 1.0 } else { -1.0 }
}

pub fn Flywheel.new() -> Flywheel { Flywheel {} }

pub fn Flywheel.rpm(self) -> F64 { @spin.abs() * 60.0 / tau }
pub fn Flywheel.is_braked(self) -> Bool { @drive is :braked }

// A door that's all but still counts as going counterclockwise, which is how people push it.
pub fn Flywheel.direction(self) -> Direction {
  if @spin > 0.05 { :clockwise } else { :counterclockwise }
}

// How far the door turns in a tick at this spin.
pub fn Flywheel.turn(self) -> Turn { space.plan_angle(@spin * tick_seconds) }

// Flings in one direction add up, and one against the spin overpowers it.
pub fn Flywheel.fling(edit self, direction: Direction) {
  head_start = max(0.0, @coming_spin() * direction.sign())
  @drive = :flung(min(head_start + fling_spin, top_spin) * direction.sign())
}

pub fn Flywheel.reverse(edit self) {
  coming = Flywheel { spin: @coming_spin() }
  @drive = :flung(-coming.direction().sign() * max(coming.spin.abs(), least_reverse_spin))
}

// A fling takes a moment, and a second one builds on where the first was going.
fn Flywheel.coming_spin(self) -> F64 {
  if @drive is :flung(spin) { spin } else { @spin }
}

pub fn Flywheel.toggle_brake(edit self) {
  @drive = if @is_braked() { :free } else { :braked }
}

// Only a drag takes the brake off, and a touch doesn't.
pub fn Flywheel.grab(edit self) {
  if not @is_braked() { @drive = :held(0.0) }
}

pub fn Flywheel.drag(edit self, angle: F64) {
  lead = if @drive is :held(so_far) { so_far } else { 0.0 }
  longest_lead = top_spin / spin_per_lead
  @drive = :held((lead + angle).clamp(-longest_lead, longest_lead))
}

// A hand that's still pulling follows through, so a quick flick is enough for a heavy door.
pub fn Flywheel.let_go(edit self) {
  :held(lead) = @drive else return
  wanted = lead * spin_per_lead
  @drive = if (wanted - @spin) * lead > 0.0 { :flung(wanted) } else { :free }
}

// `torque` is the sum of the shoves on the wings.
pub fn Flywheel.tick(edit self, torque: F64) {
  felt = torque / (1.0 + (@spin / shrugging_spin).powi(2))
  @spin += (felt / inertia - @spin * air_drag) * tick_seconds
  match @drive {
    :free => @approach(0.0, bearing_friction)
    :braked => @approach(0.0, brake_friction)
    :flung(spin) => {
      @approach(spin, arm_strength)
      if @spin == spin { @drive = :free }
    }
    :held(lead) => @follow_hand(lead)
  }

  @spin = @spin.clamp(-top_spin, top_spin)
}

fn Flywheel.follow_hand(edit self, lead: F64) {
  wanted = lead * spin_per_lead
  @approach(wanted, min((wanted - @spin).abs() * hand_firmness, arm_strength))

  // The door catches up with the hand, but slides past it, so a still hand acts as a brake.
  @drive = :held((lead - @spin * tick_seconds).clamp(min(lead, 0.0), max(lead, 0.0)))
}

fn Flywheel.approach(edit self, spin: F64, acceleration: F64) {
  step = acceleration * tick_seconds
  @spin = spin.clamp(@spin - step, @spin + step)
}

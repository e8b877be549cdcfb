// A soft, round body. Its unit of mass is an average adult.
import ./space { Vector, tick_seconds }
import ./touch { Touch }

const adult_radius = 27.0
const top_speed = 1400.0

// A body gives easily at first, and then firms up sharply.
const soft_stiffness = 2200.0
const firm_stiffness = 40_000.0
const contact_damping = 22.0

// A body that's put down in a tight spot would shoot out of it, so it takes this long to firm up.
const seconds_to_firm_up = 1.0

// A squashed body bulges sideways, and wobbles like a jelly when it's let go.
const greatest_bulge = 0.36
const wobble_stiffness = 420.0
const wobble_damping = 7.0

// The length of `bulge` is the share by which the body is drawn out along some axis. Its angle is
// twice that axis's, so that squeezes from opposite sides add up instead of canceling.
pub data Body {
  radius: F64,
  position: Vector,
  velocity: Vector = Vector {},
  touches: List<Touch> = [],
  bulge: Vector = Vector {},
  bulge_rate: Vector = Vector {},
  firmness: F64 = 1.0,
}

pub fn Body.mass(self) -> F64 { @radius / adult_radius }

// How far from its middle the body can bulge.
pub fn Body.reach(self) -> F64 { @radius * (1.0 + greatest_bulge) }

// Two bodies meet at a flat face, which divides the distance between them by their sizes. If
// they're on the very same spot, the first is taken to be north of the other.
pub fn Body.touch_of(self, other: Body, is_first: Bool = true) -> Touch? {
  (x, y) = (other.position.x - @position.x, other.position.y - @position.y)
  range = @reach() + other.reach()
  if x * x + y * y >= range * range { return none }

  offset = Vector { x, y }
  room = offset.length() * @radius / (@radius + other.radius)
  toward = if offset == Vector {} {
    Vector { y: if is_first { 1.0 } else { -1.0 } }
  } else {
    offset
  }

  Touch {
    direction: toward.with_length(1.0),
    room,
    velocity: other.velocity,
    firmness: other.firmness,
  }
}

// This goes from 0, for barely touching, to 1, for pressed in as far as the middle.
fn Body.dent_from(self, touch: Touch) -> F64 { (1.0 - touch.room / @radius).clamp(0.0, 1.0) }

pub fn Body.squash(self) -> F64 { @touches.sum(touch => @dent_from(touch)) }

fn Body.push_from(self, touch: Touch) -> Vector {
  dent = @dent_from(touch)
  closing_speed = (@velocity - touch.velocity).dot(touch.direction)
  firm = firm_stiffness * min(@firmness, touch.firmness)
  stiffness = soft_stiffness + firm * dent * dent * dent + contact_damping * closing_speed
  touch.direction * -max(0.0, stiffness * dent)
}

// The wings are pushed exactly as hard as they push.
pub fn Body.torque_on_door(self) -> F64 {
  @touches.sum(touch => if touch.is_wing { @push_from(touch).cross(@position) } else { 0.0 })
}

// Where the body would be after a tick, under its touches and one more force.
pub fn Body.next_position(self, force: Vector) -> Vector {
  var total = force
  for touch in @touches { total += @push_from(touch) }
  velocity = @velocity + total * (tick_seconds / @mass())
  @position + velocity.limited_to(top_speed) * tick_seconds
}

// The velocity comes from the move that was really made, so a wing that scoops a body throws it
// too.
pub fn Body.move_to(edit self, position: Vector) {
  @velocity = (position - @position) / tick_seconds
  @position = position
}

pub fn Body.feel(edit self, take touches: List<Touch>) {
  @touches = touches
  @firmness = min(@firmness + tick_seconds / seconds_to_firm_up, 1.0)
  var resting = Vector {}
  for touch in @touches {
    resting -= doubled(touch.direction) * (@dent_from(touch) * 0.55)
  }

  @bulge_rate += ((resting - @bulge) * wobble_stiffness - @bulge_rate * wobble_damping)
    * tick_seconds
  @bulge = (@bulge + @bulge_rate * tick_seconds).limited_to(greatest_bulge)
}

// How far the skin is from the middle, along a unit vector. It stops at whatever it touches.
pub fn Body.extent(self, direction: Vector) -> F64 {
  @room_along(direction, @radius * (1.0 + @bulge.dot(doubled(direction))))
}

// How much of `length` fits along a unit vector, if it has to end `margin` short of every touch.
pub fn Body.room_along(self, direction: Vector, length: F64, margin: F64 = 0.0) -> F64 {
  var fits = length
  for touch in @touches {
    slope = touch.direction.dot(direction)
    if slope > 0.0 { fits = min(fits, max(touch.room - margin, 0.0) / slope) }
  }

  fits
}

// The unit vector at twice the angle.
fn doubled(direction: Vector) -> Vector {
  (x, y) = (direction.x, direction.y)
  Vector { x: x * x - y * y, y: 2.0 * x * y }
}

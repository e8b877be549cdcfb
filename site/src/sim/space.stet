// The physics works in centimeters, radians and seconds, with the axle at the origin, x pointing
// east and y pointing south. This file converts to and from the rules' whole numbers.
import math { pi }
import ../rules/plan { Side, Spot }

pub const tick_seconds: F64 = 1.0 / F64(plan.ticks_per_second)
pub const drum_radius: F64 = F64(plan.wing_length / plan.centimeter)

// How far from the axle people can walk.
pub const half_width = 545.0
pub const half_height = 290.0

// A circle of this radius round the axle is all floor, and a rider can't leave it in one tick.
const inner_floor = 280 * plan.centimeter

pub data Vector { x: F64 = 0.0, y: F64 = 0.0 }
pub Vector is vector

// The direction of a compass bearing.
pub fn Vector.toward(bearing: F64) -> Vector { Vector { x: bearing.sin(), y: -bearing.cos() } }

pub fn Vector.bearing(self) -> F64 { @x.atan2(-@y) }
pub fn Vector.length(self) -> F64 { @dot(self).sqrt() }
pub fn Vector.distance_to(self, other: Vector) -> F64 { (other - self).length() }
pub fn Vector.dot(self, other: Vector) -> F64 { @x * other.x + @y * other.y }

// This is positive if `other` points clockwise of this vector.
pub fn Vector.cross(self, other: Vector) -> F64 { @x * other.y - @y * other.x }

// A quarter turn clockwise.
pub fn Vector.to_right(self) -> Vector { Vector { x: -@y, y: @x } }

// A vector of zero has no direction, and stays zero.
pub fn Vector.with_length(self, length: F64) -> Vector {
  if @length() == 0.0 { self } else { self * (length / @length()) }
}

pub fn Vector.limited_to(self, length: F64) -> Vector {
  if @length() > length { @with_length(length) } else { self }
}

pub fn radians(angle: Int) -> F64 { F64(angle) * pi / F64(plan.half_turn) }

pub fn plan_angle(angle: F64) -> Int { (angle * F64(plan.half_turn) / pi).round().to_int_clamped() }

// The short way round from one bearing to another. Clockwise is positive.
pub fn angle_between(from: F64, to: F64) -> F64 { (to - from + pi).floor_mod(2.0 * pi) - pi }

pub fn position_of(spot: Spot) -> Vector {
  Vector.toward(radians(spot.bearing)) * (F64(spot.distance) / F64(plan.centimeter))
}

pub fn spot_of(position: Vector) -> Spot {
  Spot {
    distance: (position.length() * F64(plan.centimeter)).round().to_int_clamped(),
    bearing: plan_angle(position.bearing()).floor_mod(plan.full_turn),
  }
}

// The point that's `distance` straight out from the axle, through one side's mouth.
pub fn out_from_axle(side: Side, distance: F64) -> Vector {
  Vector { x: if side == :inside { distance } else { -distance } }
}

pub fn is_on_floor(spot: Spot) -> Bool {
  at = position_of(spot)
  spot.distance <= inner_floor or (at.x.abs() <= half_width and at.y.abs() <= half_height)
}

// A wing may sweep a rider's wish round the axle, so theirs has to be on the floor at any bearing.
pub fn keeps_to_floor(from: Spot, wish: Spot) -> Bool {
  if from.is_in_drum() { wish.distance <= inner_floor } else { is_on_floor(wish) }
}

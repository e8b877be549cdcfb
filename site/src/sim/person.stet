// One member of the group, and what the ride is doing to them.
import math { pi }
import ../rules/plan { Place, Side, Spot }
import ./body { Body }
import ./cast { Profile }
import ./space { Vector, angle_between, tick_seconds }
import ./touch { Wings }

// The share of the way to a new heading that someone turns in a second.
const turning_rate = 9.0

// Feet skid when they're dragged along faster than this, and resist no harder.
const skidding_speed = 220.0

// Going round faster than this, in radians a second, makes people dizzy.
const comfortable_spin = 1.6
const worst_dizziness = 5.0

// This takes a second and a half to stop showing.
const dizziness_of_a_knock = 2.5

// A tumbler spins by a radian for each of these centimeters.
const tumbling_radius = 30.0

// `spot` and `place` are copies of what the floor has decided. `wanted` is the velocity that the
// legs are trying for, and `gait` counts the centimeters that they've tried to walk. `ridden` is
// the angle that they've gone round since stepping in, and `furthest` is the most that it has been.
pub data Person {
  profile: Profile,
  body: Body,
  spot: Spot,
  place: Place,
  wanted: Vector = Vector {},
  facing: F64 = pi / 2.0,
  gait: F64 = 0.0,
  ridden: Int = 0,
  furthest: Int = 0,
  dizziness: F64 = 0.0,
  seconds_of_joy: F64 = 0.0,
}

pub fn Person.new(take profile: Profile, position: Vector) -> Person {
  spot = space.spot_of(position)
  body = Body { radius: F64(profile.build.girth) / 2.0, position: space.position_of(spot) }
  Person { profile, body, spot, place: :floor(spot.side()) }
}

// The body, which is what's drawn, stands on the person's spot and is as wide as their girth.
pub spec fn Person.has_true_body(self) -> Bool {
  identical(@body.position, space.position_of(@spot))
    and identical(@body.radius, F64(@profile.build.girth) / 2.0)
}

pub fn Person.position(self) -> Vector { @body.position }

// Laps are only counted during play, so a move during a pause doesn't add to `furthest`.
pub fn Person.move_to(edit self, spot: Spot, place: Place) {
  @body.move_to(space.position_of(spot))
  if spot.is_in_drum() {
    @ridden += plan.swing(@spot.bearing, spot.bearing)
  } else {
    (@ridden, @furthest) = (0, 0)
  }

  @spot = spot
  @place = place
}

// A move during play.
pub fn Person.arrive(edit self, spot: Spot, place: Place) {
  claim if old @has_true_body() { @has_true_body() }
  claim @spot == spot and @place == place and identical(@profile, old @profile)

  @move_to(spot, place)
  @furthest = max(@furthest, @ridden.abs())
}

// The side that someone is on, or for a rider, the one that they stepped in from.
pub fn Person.last_side(self) -> Side {
  Spot { ..@spot, bearing: (@spot.bearing - @ridden).floor_mod(plan.full_turn) }.side()
}

// How often this ride has gone right past the far mouth, which takes three quarters of a turn.
pub fn Person.extra_laps(self) -> Int { (@furthest + plan.quarter_turn) / plan.full_turn }

pub fn Person.is_dizzy(self) -> Bool { @dizziness > 1.0 }

// Dizziness builds up on a fast ride, and it wears off, as joy does.
pub fn Person.update_feelings(edit self, door_spin: F64) {
  excess = if @spot.is_in_drum() { door_spin.abs() - comfortable_spin } else { 0.0 }
  change = if excess > 0.0 { excess * 3.0 } else { -1.0 }
  @dizziness = (@dizziness + change * tick_seconds).clamp(0.0, worst_dizziness)
  @seconds_of_joy = max(0.0, @seconds_of_joy - tick_seconds)
}

// The dizzy weave from side to side as they recover.
fn Person.stagger(self) -> Vector {
  if not @is_dizzy() or @spot.is_in_drum() { return Vector {} }
  Vector.toward(@dizziness * 4.0 + F64(@profile.build.pace)) * 110.0
}

fn Person.work_legs(edit self, wanted: Vector) {
  @wanted = wanted + @stagger()
  @gait += @wanted.length() * tick_seconds
}

fn Person.turn_toward(edit self, direction: Vector, rate: F64) {
  @facing += angle_between(@facing, direction.bearing()) * rate * tick_seconds
}

// People look where they're going, or at `interest` once they've all but stopped.
pub fn Person.walk(edit self, wanted: Vector, interest: Vector) {
  @work_legs(wanted)
  @turn_toward(@wanted + (interest - @position()).with_length(30.0), turning_rate)
}

// The legs only keep up with wherever the body is being taken.
pub fn Person.stumble(edit self, interest: Vector) { @walk(@body.velocity, interest) }

// A collar is at the back, so they turn away from a taut band, which leaves their face in sight.
pub fn Person.be_dragged(edit self, pointer: Vector) {
  @work_legs(@body.velocity)
  away = @position() - pointer
  @turn_toward(away, turning_rate * min(away.length() / @body.radius, 1.0))
}

// Someone who hangs on faces the hub, with their feet off the floor.
pub fn Person.dangle(edit self) {
  @wanted = Vector {}
  @facing += angle_between(@facing, (-@position()).bearing()) * 3.0 * turning_rate * tick_seconds
}

pub fn Person.tumble(edit self) {
  @wanted = Vector {}
  @facing += @body.velocity.length() / tumbling_radius * tick_seconds
}

// Walls and glass flatten someone who's put down, but other people don't until play goes on.
pub fn Person.stand_still(edit self, wings: Wings) {
  touches = touch.surfaces_near(@position(), @body.reach(), wings)
  @body = Body { radius: @body.radius, position: @body.position, touches, firmness: 0.0 }
  @wanted = Vector {}
}

pub fn Person.take_knock(edit self, velocity: Vector) {
  @body.velocity += velocity
  @dizziness = max(@dizziness, dizziness_of_a_knock)
}

// The force that the legs exert, to get to the wanted velocity.
pub fn Person.effort(self) -> Vector {
  (@wanted - @body.velocity).limited_to(skidding_speed) * (@profile.vigor * @body.mass())
}

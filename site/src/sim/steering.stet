// How someone gets to where they want to be, with a revolving door in the way.
import math { pi }
import ../rules/gap
import ../rules/plan { Compartment, Door, Side }
import ./flywheel { Flywheel }
import ./person { Person }
import ./space { Vector, angle_between, drum_radius }

const half_mouth: F64 = space.radians(plan.half_mouth)

const golden_angle = 2.4

// Riders keep about this far from the axle, where a push does some good.
const riding_distance = 128.0

// People don't make a dash for the door from further off than this.
const dashing_distance: F64 = drum_radius + 130.0

// At a door that's slower than this, it's better to walk to the opening than to wait for it.
const crawling_rpm = 2.0

// Someone wants to be on `side`, about `spacing` from `target`. With no side, a rider stays aboard.
pub data Goal { side: Side?, target: Vector, spacing: F64 = 0.0 }

// What anyone can see of the door. `riders` has a count for each compartment.
pub data Traffic { door: Door, wheel: Flywheel, riders: [Int; 4] }

pub fn wanted_velocity(person: Person, goal: Goal, traffic: Traffic) -> Vector {
  (door, wheel) = (traffic.door, traffic.wheel)
  heading = match person.place {
    :door(compartment) => way_out(person, goal, door, compartment) else way_round(person, wheel)
    :floor(_) if is_going_for_it(person, goal, traffic) => way_in(person, door)
    :floor(side) if goal.side == side.opposite() => way_to_threshold(person, side, door, wheel)
    :floor(_) => way_to(person, goal) + way_clear_of_door(person)
  }

  heading.limited_to(1.0) * F64(person.profile.build.pace)
}

// The timid won't be the fourth in a compartment, while the boldest will squeeze in as the seventh.
fn is_going_for_it(person: Person, goal: Goal, traffic: Traffic) -> Bool {
  (spot, build) = (person.spot, person.profile.build)
  goal.side == spot.side().opposite()
    and person.position().length() < dashing_distance
    and traffic.riders[traffic.door.compartment_at(spot.bearing)] < 3 + build.nerve / 22
    and gap.looks_wide_enough(traffic.door, spot, build)
}

// Anyone who doesn't mean to step in digs in their heels, to keep clear of the wings' tips.
pub fn heels_force(person: Person, goal: Goal, traffic: Traffic) -> Vector {
  overhang = drum_radius + person.body.radius + 6.0 - person.position().length()
  if overhang <= 0.0 or person.spot.is_in_drum() or is_going_for_it(person, goal, traffic) {
    return Vector {}
  }

  person.position().with_length(min(overhang * 160.0, 2000.0))
}

// People slow down as they get near, and back off if they're too near.
fn way_to(person: Person, goal: Goal) -> Vector {
  offset = goal.target - person.position()
  excess = offset.length() - goal.spacing
  approach =
    offset.with_length(excess / if excess < 0.0 { 30.0 } else { 40.0 + 3.0 * goal.spacing })
  if goal.spacing == 0.0 { return approach }

  // Each party edges toward a side of its own, so that the group makes a ring and not a heap.
  detour = angle_between(offset.bearing(), F64(person.profile.party) * golden_angle)
  approach - offset.to_right().with_length(detour.clamp(-1.0, 1.0) * 0.35)
}

// People who have got through step aside, to leave room for the rest.
fn way_clear_of_door(person: Person) -> Vector {
  here = person.position()
  nearness = max(0.0, dashing_distance - here.length()) / 140.0
  (here.with_length(1.0) + Vector { y: here.y.sign() * 0.6 }) * nearness
}

// The timid wait further back, and everyone backs away from a fast door. Otherwise the crowd would
// press its front row against the tips of the wings, and smother every fling.
fn way_to_threshold(person: Person, side: Side, door: Door, wheel: Flywheel) -> Vector {
  middle = mouth_bearing(side)
  bearing = if wheel.rpm() < crawling_rpm {
    facing = door.compartment_at(space.spot_of(space.out_from_axle(side, drum_radius)).bearing)
    doorway(door, facing, side).bearing
  } else {
    middle + angle_between(middle, person.position().bearing()).clamp(-0.5, 0.5)
  }

  standoff = person.body.radius
    + 8.0
    + F64(100 - person.profile.build.nerve) * 0.25
    + min(wheel.rpm() * 4.0, 110.0)
  (Vector.toward(bearing) * (drum_radius + standoff) - person.position()) / 150.0
}

fn way_in(person: Person, door: Door) -> Vector {
  entrance = doorway(door, door.compartment_at(person.spot.bearing), person.spot.side())
  Vector.toward(entrance.bearing) * (riding_distance - 30.0) - person.position()
}

// This is none unless the compartment is open, on the wanted side, by enough to squeeze out.
fn way_out(person: Person, goal: Goal, door: Door, compartment: Compartment) -> Vector? {
  exit = doorway(door, compartment, try goal.side)
  if exit.width < 2.0 * person.body.radius { return none }
  Vector.toward(exit.bearing) * (drum_radius + 50.0) - person.position()
}

// Riders walk the way that the door is going, and so they push the wing ahead.
fn way_round(person: Person, wheel: Flywheel) -> Vector {
  outward = person.position().with_length(1.0)
  drift = (riding_distance - person.position().length()) / 70.0
  outward.to_right() * wheel.direction().sign() + outward * drift
}

// Where a compartment overlaps a mouth. The width is negative if it doesn't.
data Doorway { bearing: F64, width: F64 }

fn doorway(door: Door, compartment: Compartment, side: Side) -> Doorway {
  mouth = mouth_bearing(side)
  middle = angle_between(mouth, space.radians(door.angle) + (F64(compartment) + 0.5) * pi / 2.0)
  (from, to) = (max(middle - pi / 4.0, -half_mouth), min(middle + pi / 4.0, half_mouth))
  Doorway { bearing: mouth + (from + to) / 2.0, width: (to - from) * drum_radius }
}

fn mouth_bearing(side: Side) -> F64 { space.out_from_axle(side, 1.0).bearing() }

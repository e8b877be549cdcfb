// Finds the way that someone takes to the pointer, when they're slid during a pause. The referee
// judges each step of it, so a pointer that leaps can't take them anywhere that they couldn't walk.
import ../rules/floor { Walker }
import ../rules/gap
import ../rules/moves
import ../rules/plan { Door, Spot }
import ./space { Vector, drum_radius, half_height, half_width }
import ./touch { Wings }

// These are in centimeters. A step is too short to pass the middle of any glass.
const step_length = 4.0
const least_gain = 0.01

// The middle keeps this far from a surface, so that it's clear which side the body is drawn on.
const least_room = 1.0

// Someone who won't go in keeps this far from the axle, which takes them past the wings' tips.
const balking_distance: F64 = drum_radius + 8.0

pub fn route(door: Door, walker: Walker, pointer: Vector) -> List<Spot> {
  var steps = List<Spot>(), slider = walker
  for aim in waypoints(walker.spot, pointer) {
    while step_toward(aim, slider, door) is some(next) {
      steps.push(next)
      slider.spot = next
    }
  }

  steps
}

// If the pointer is on their own side's floor, they go round the drum and not through it.
fn waypoints(from: Spot, pointer: Vector) -> List<Vector> {
  goal = Vector {
    x: pointer.x.clamp(-half_width, half_width),
    y: pointer.y.clamp(-half_height, half_height),
  }

  (start, to) = (space.position_of(from), space.spot_of(goal))
  if from.is_in_drum() or to.is_in_drum() or from.side() != to.side() { return [goal] }
  x = max(max(start.x.abs(), goal.x.abs()), balking_distance + step_length).copysign(start.x)
  [Vector { ..start, x }, Vector { ..goal, x }, goal]
}

// They slip along whatever is in the way, and this is none once that gets them no nearer.
fn step_toward(aim: Vector, walker: Walker, door: Door) -> Spot? {
  here = space.position_of(walker.spot)
  var wish = here + (aim - here).limited_to(step_length)
  if not walker.spot.is_in_drum() and not gap.looks_wide_enough(door, walker.spot, walker.build) {
    wish = wish.with_length(max(wish.length(), balking_distance))
  }

  for wall in touch.surfaces_near(wish, least_room, Wings.of(door)) {
    wish -= wall.direction * (least_room - wall.room)
  }

  next = moves.settle_while_paused(door, walker.build, walker.spot, space.spot_of(wish))
  gain = here.distance_to(aim) - space.position_of(next).distance_to(aim)
  if gain >= least_gain { next } else { none }
}

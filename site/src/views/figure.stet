// The shapes of a squashed person. They all stop at whatever the body touches, so that the picture
// keeps to its side of the glass as the rules do. Points are relative to the middle of the body,
// except for the arms that go to the hub, at the end of this file.
import math { tau }
import ../sim/body { Body }
import ../sim/person { Person }
import ../sim/space { Vector }

const spokes: List<Vector> = List.filled_by(16, i => Vector.toward(F64(i) * tau / 16.0))

// A head and its hat take up at most this share of the body's radius.
const head_share = 0.76

pub const limb_radius = 5.5

// A hand on the hub is this far from the axle.
const grip_distance = 22.0

// An ellipse whose half-axes are `depth` along the bearing `tilt`, and `breadth` across it.
pub data Oval { middle: Vector, tilt: F64, depth: F64, breadth: F64 }

pub fn outline(body: Body) -> List<Vector> { spokes.map(spoke => spoke * body.extent(spoke)) }

// The head slides to the roomiest part of the body, and flattens if it still doesn't fit.
pub fn head(body: Body, skin: [Vector]) -> Oval {
  var middle = Vector {}
  for point in skin { middle += point / F64(skin.size) }

  radius = body.radius * head_share
  var oval = Oval { middle, tilt: 0.0, depth: radius, breadth: radius }
  for touch in body.touches {
    room = max(touch.room - middle.dot(touch.direction), 0.0)
    if room < oval.depth {
      oval = Oval { middle, tilt: touch.direction.bearing(), depth: room, breadth: oval.depth }
    } else {
      oval.breadth = min(oval.breadth, room)
    }
  }

  oval
}

// `side` is -1 for the left and 1 for the right. The feet take turns to peep out in front.
pub fn foot(person: Person, side: F64) -> Vector {
  limb(person, side * 0.42, 0.72 + 0.38 * side * swing(person))
}

// The hands that aren't busy holding on to someone at one of these positions.
pub fn free_hands(person: Person, companions: [Vector]) -> List<Vector> {
  free_sides(person, Vector.toward(person.facing), companions).map(side => hand(person, side))
}

// Each companion takes an arm, and a single one takes whichever is on their side of `ahead`.
fn free_sides(person: Person, ahead: Vector, companions: [Vector]) -> List<F64> {
  claim result.size == max(2 - companions.size, 0)

  match companions {
    [] => [-1.0, 1.0]
    [there] => [-(1.0.copysign(ahead.cross(there - person.position())))]
    else => []
  }
}

pub fn hand(person: Person, side: F64) -> Vector {
  limb(person, side * 1.4 + 0.3 * swing(person), 1.04)
}

fn swing(person: Person) -> F64 {
  (person.gait * 2.4 / person.body.radius).sin() * min(person.wanted.length() / 60.0, 1.0)
}

// A limb is tucked in if there's no room for it. Touches say nothing of what's beyond the reach.
fn limb(person: Person, angle: F64, share: F64) -> Vector {
  direction = Vector.toward(person.facing + angle)
  length = min(person.body.extent(direction) * share, person.body.reach())
  direction * person.body.room_along(direction, length, margin: limb_radius)
}

// Someone who hangs on gives the hub the arms that no companion has. Each is a shoulder and a hand,
// and both are relative to the axle.
pub fn arms_to_hub(person: Person, companions: [Vector]) -> List<(Vector, Vector)> {
  free_sides(person, person.position(), companions).map(side => arm_to_hub(person, side))
}

// The hand is in line between the shoulder and the axle, so the arm is all in one compartment.
pub fn arm_to_hub(person: Person, side: F64) -> (Vector, Vector) {
  across = person.position().to_right().with_length(side)
  shoulder = person.position() + across * (person.body.extent(across) * 0.7)
  (shoulder, shoulder.limited_to(grip_distance))
}

// Finds what a body is pressed against. The same touches push it about and give it its shape.
import ../rules/plan { Door }
import ./space { Vector, drum_radius, half_height, half_width, tick_seconds }

// Each of these is half of a thickness.
const wing_skin = 4.0
const drum_skin = 6.0
const facade_skin = 14.0

// The south-eastern end of the drum's glass. The other three ends mirror it.
const drum_end: Vector = Vector.toward(space.radians(plan.Side.inside.mouth().to)) * drum_radius

// A surface that's `room` away from the middle of a body, along the unit vector `direction`.
pub data Touch {
  direction: Vector,
  room: F64,
  velocity: Vector = Vector {},
  is_wing: Bool = false,
  firmness: F64 = 1.0,
}

// The direction of each wing, and how fast they turn.
pub data Wings { directions: [Vector; 4], spin: F64 }

pub fn Wings.of(door: Door) -> Wings {
  first = Vector.toward(space.radians(door.angle))
  Wings {
    directions: [first, first.to_right(), -first, -first.to_right()],
    spin: space.radians(door.turn) / tick_seconds,
  }
}

// The wings, walls and edges of the floor that are within `reach` of a position.
pub fn surfaces_near(position: Vector, reach: F64, wings: Wings) -> List<Touch> {
  var touches = List<Touch>()
  for wing in wings.directions {
    nearest = wing * position.dot(wing).clamp(0.0, drum_radius)
    velocity = nearest.to_right() * wings.spin
    touches.push(Touch { ..touch_at(nearest - position, wing_skin), velocity, is_wing: true })
  }

  if position.y.abs() > drum_radius {
    touches.push(touch_at(Vector { x: -position.x }, facade_skin))
  }

  touches.extend([
    touch_at(nearest_on_drum(position) - position, drum_skin),
    Touch { direction: Vector { x: position.x.sign() }, room: half_width - position.x.abs() },
    Touch { direction: Vector { y: position.y.sign() }, room: half_height - position.y.abs() },
  ])

  touches.retain(touch => touch.room < reach)
  touches
}

fn touch_at(offset: Vector, skin: F64) -> Touch {
  Touch { direction: offset.with_length(1.0), room: offset.length() - skin }
}

fn nearest_on_drum(position: Vector) -> Vector {
  on_circle = position.with_length(drum_radius)
  if on_circle.x.abs() < drum_end.x { return on_circle }
  Vector { x: drum_end.x.copysign(position.x), y: drum_end.y.copysign(position.y) }
}

// Whether a wing or a wall comes between two points.
pub fn is_blocked(a: Vector, b: Vector, wings: Wings) -> Bool {
  wings.directions.any(
    wing => meeting(a, b, wing) is some(distance) and 0.0 <= distance <= drum_radius
  )
    or (meeting(a, b, Vector { y: 1.0 }) is some(along) and along.abs() >= drum_radius)
    or meets_curved_glass(a, b)
}

// Where the segment from a to b meets the line through the axle, as a distance along `direction`.
fn meeting(a: Vector, b: Vector, direction: Vector) -> F64? {
  (from, to) = (direction.cross(a), direction.cross(b))
  if (from < 0.0) == (to < 0.0) { return none }
  (a + (b - a) * (from / (from - to))).dot(direction)
}

fn meets_curved_glass(a: Vector, b: Vector) -> Bool {
  direction = (b - a).with_length(1.0)
  miss = direction.cross(a).abs()
  if miss >= drum_radius { return false }

  (middle, half_chord) = (-a.dot(direction), (drum_radius * drum_radius - miss * miss).sqrt())
  [middle - half_chord, middle + half_chord].any(along => {
    0.0 <= along <= a.distance_to(b) and (a + direction * along).x.abs() < drum_end.x
  })
}

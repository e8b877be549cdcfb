// Whom a press picks. That goes by the bodies as they're drawn, squashed or not.
import ./sim/body { Body }
import ./sim/person { Person }
import ./sim/space { Vector }
import ./views/figure
import ./views/shapes

// The line round a body, in people.css, sticks out by this much.
const half_seam = 1.25

// Later people are drawn on top. A point that's on nobody goes to the nearest within `reach`.
pub fn person_at(people: [Person], point: Vector, reach: F64) -> Int? {
  gaps = people.map(person => gap_between(person.body, point))
  if gaps.find_last_where(gap => gap <= 0.0) is some(top) { return top }
  nearest = try gaps.min()
  if nearest < reach { gaps.find(nearest) } else { none }
}

// This is negative for a point that's on the body.
fn gap_between(body: Body, point: Vector) -> F64 {
  corners = shapes.points_of_blob(figure.outline(body)).map(at => body.position + at - point)
  var distance = corners[0].length(), is_inside = false
  for n, from in corners {
    to = corners[(n + 1) % corners.size]
    along = (to - from).with_length(1.0)
    nearest = from + along * (-from.dot(along)).clamp(0.0, from.distance_to(to))
    distance = min(distance, nearest.length())

    // From inside, a line due east crosses an odd number of sides.
    if (from.y < 0.0) != (to.y < 0.0) and from.cross(to) / (to.y - from.y) > 0.0 {
      is_inside = not is_inside
    }
  }

  (if is_inside { -distance } else { distance }) - half_seam
}

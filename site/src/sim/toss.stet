// Someone who has been thrown, and tumbles along the floor until they've slowed down.
import ./body { Body }
import ./person { Person }
import ./space { Vector }
import ./touch { Wings }

// These are in centimeters a second.
pub const least_throw = 300.0
pub const throw_by_key = 800.0
const least_tumble = 150.0
const least_knock = 200.0

// A tumbler loses this much speed for each centimeter, so the gentlest throw goes 125 cm.
const rolling_drag = 1.2

// A wall dents a tumbler to this share of their radius, and gives back this share of their speed.
const dented_share = 0.75
const bounciness = 0.7

// `bowled` is everyone who has been hit in this toss.
pub data Toss { who: Int, bowled: List<Int> = [] }

pub fn drag_on(body: Body) -> Vector { body.velocity * (-rolling_drag * body.mass()) }

pub fn is_over(tumbler: Person) -> Bool {
  tumbler.spot.is_in_drum() or tumbler.body.velocity.length() < least_tumble
}

// The velocity after any bounce. A soft one would pass through a standstill, and so end the toss.
pub fn rebound(body: Body, wings: Wings) -> Vector {
  var velocity = body.velocity
  for wall in touch.surfaces_near(body.position, body.radius * dented_share, wings) {
    closing_speed = max((velocity - wall.velocity).dot(wall.direction), 0.0)
    velocity -= wall.direction * (closing_speed * (1.0 + bounciness))
  }

  velocity
}

// The velocity that a tumbler adds to someone, which is none unless they hit them.
pub fn knock(tumbler: Body, other: Body, wings: Wings) -> Vector? {
  offset = other.position - tumbler.position
  if offset.length() >= tumbler.radius + other.radius { return none }
  ahead = offset.with_length(1.0)
  closing_speed = (tumbler.velocity - other.velocity).dot(ahead)

  // A graze is a hit, but leaving someone who was leaning on the tumbler isn't.
  if closing_speed < -0.3 * tumbler.velocity.length() { return none }
  if touch.is_blocked(tumbler.position, other.position, wings) { return none }

  aside = tumbler.velocity.to_right().with_length(1.0.copysign(tumbler.velocity.cross(offset)))
  (ahead + aside * 0.7).with_length(max(closing_speed * 0.8, least_knock))
}

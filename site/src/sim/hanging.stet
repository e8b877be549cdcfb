// Bold riders hang on to the hub while the door spins hard.
import ../rules/plan { Spot }
import ./flywheel { Flywheel }
import ./person { Person }
import ./space { Vector, drum_radius }
import ./tug { Tug }

const least_nerve = 60
const wild_rpm = 20.0

// Arms start to pull at this distance from the axle, and stretch by 25 cm at the door's top speed.
const arms_length = 125.0
const arm_stiffness = 240.0
const arm_damping = 20.0

pub fn is_hanging_on(person: Person, wheel: Flywheel, collar: Tug?) -> Bool {
  person.spot.is_in_drum()
    and person.profile.build.nerve >= least_nerve
    and wheel.rpm() > wild_rpm
    and not (collar is some(held) and is_pulled_out(person, held))
}

// Someone who let go on the far side from the pointer would be flung out, and not pulled out.
fn is_pulled_out(person: Person, held: Tug) -> Bool {
  held.pointer.length() > drum_radius and held.pointer.x * person.position().x > 0.0
}

pub fn pull_of_arms(person: Person) -> Vector {
  (here, body) = (person.position(), person.body)
  outward = here.with_length(1.0)
  stretch = here.length() - arms_length
  tension = stretch * arm_stiffness + body.velocity.dot(outward) * arm_damping
  outward * (-max(tension, 0.0) * body.mass())
}

// Arms are too slow for someone who's already on the threshold, so this is the hard stop.
pub fn kept_aboard(wish: Spot) -> Spot {
  Spot { ..wish, distance: min(wish.distance, plan.wing_length - 1) }
}

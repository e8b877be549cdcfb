// A hand on someone's collar, which pulls them along the floor by a stretchy band.
import ../rules/gap
import ../rules/plan { Door }
import ./pair
import ./person { Person }
import ./space { Vector, drum_radius }

// The band pulls toward a speed that's in proportion to its length.
const speed_per_length = 8.0
const top_speed = 1200.0
const firmness = 24.0

// In centimeters a second, each second. It's enough to win against a full compartment's shoving.
const hardest_pull = 6000.0

// Companions keep this far behind, and try hard enough to get through a crowd.
const trailing_gap = 10.0
const hardest_effort = 3500.0

// Someone who balks stops with their body this far from the tips of the wings.
const balking_gap = 6.0

pub const slipping_length = 300.0

pub data Tug { who: Int, pointer: Vector, ticks_overstretched: Int = 0 }

pub fn Tug.pull_on(self, person: Person, door: Door) -> Vector {
  wanted = ((@pointer - person.position()) * speed_per_length).limited_to(top_speed)
  haul(person, wanted, hardest_pull, door)
}

// A companion can go no faster than they walk, so a yank leaves them behind.
pub fn effort_to_keep_up(person: Person, leader: Person, door: Door) -> Vector {
  lag = pair.gap_between(person, leader) - trailing_gap
  wanted = (leader.position() - person.position()).with_length(lag * speed_per_length)
  haul(person, wanted.limited_to(F64(person.profile.build.pace)), hardest_effort, door)
}

// The force that gets someone up to a velocity, apart from what would take them where they balk.
fn haul(person: Person, wanted: Vector, hardest: F64, door: Door) -> Vector {
  var velocity = wanted
  if room_to_balk(person, door) is some(room) {
    outward = person.position().with_length(1.0)
    velocity += outward * max(0.0, -room * speed_per_length - wanted.dot(outward))
  }

  ((velocity - person.body.velocity) * firmness).limited_to(hardest) * person.body.mass()
}

// How much nearer someone will come to an opening that looks too narrow. It's none if there isn't
// one in front of them.
fn room_to_balk(person: Person, door: Door) -> F64? {
  spot = person.spot
  if spot.is_in_drum() or gap.opening(door, spot) is none { return none }
  if gap.looks_wide_enough(door, spot, person.profile.build) { return none }
  person.position().length() - drum_radius - person.body.radius - balking_gap
}

// Whether someone has stopped at the threshold, while the band pulls them over it.
pub fn Tug.is_refused_by(self, person: Person, door: Door) -> Bool {
  room_to_balk(person, door) is some(room)
    and room < 15.0
    and @pointer.dot(person.position().with_length(1.0)) < drum_radius
}

// This is none once the collar has slipped.
pub fn Tug.after_tick(self, person: Person) -> Tug? {
  is_overstretched = person.position().distance_to(@pointer) > slipping_length
  ticks = if is_overstretched { @ticks_overstretched + 1 } else { 0 }
  if ticks < plan.ticks_per_second { Tug { ..self, ticks_overstretched: ticks } } else { none }
}

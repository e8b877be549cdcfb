// A hand on someone's collar, which pulls them along the floor by a stretchy band.
import ../rules/plan
import ./person { Person }
import ./space { Vector }

// The band pulls toward a speed that's in proportion to its length.
const speed_per_length = 8.0
const top_speed = 1200.0
const firmness = 24.0

// In centimeters a second, each second. It's enough to win against a full compartment's shoving.
const hardest_pull = 6000.0

pub const slipping_length = 300.0

pub data Tug { who: Int, pointer: Vector, ticks_overstretched: Int = 0 }

pub fn Tug.pull_on(self, person: Person) -> Vector {
  wanted = ((@pointer - person.position()) * speed_per_length).limited_to(top_speed)
  ((wanted - person.body.velocity) * firmness).limited_to(hardest_pull) * person.body.mass()
}

// This is none once the collar has slipped.
pub fn Tug.after_tick(self, person: Person) -> Tug? {
  is_overstretched = person.position().distance_to(@pointer) > slipping_length
  ticks = if is_overstretched { @ticks_overstretched + 1 } else { 0 }
  if ticks < plan.ticks_per_second { Tug { ..self, ticks_overstretched: ticks } } else { none }
}

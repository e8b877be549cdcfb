// The referee. The physics proposes where someone should be after a tick, and this decides where
// they do end up. So no shove, however hard, can put anyone through the glass.
import ./gap { Build }
import ./plan {
  Bearing, Door, Spot, centimeter, degree, full_turn, quarter_turn, radian, swing, wing_length,
}

// However flat someone is squashed, their middle stays about this far from a wing.
const core = 8 * centimeter

// Any nearer to the axle, there's hardly any room between two wings.
const innermost = 2 * core

// The angle that `core` takes up, at a distance from the axle.
fn clearance(distance: Size) -> Int {
  claim 2 * degree <= result <= 30 * degree
  claim if 16 * centimeter <= distance <= 200 * centimeter {
    result * distance <= 8 * centimeter * radian < (result + 1) * distance
  }

  core * radian / distance.clamp(innermost, wing_length)
}

pub fn is_clear_of_wings(door: Door, spot: Spot) -> Bool {
  not spot.is_in_drum() or 2 * degree <= door.past_wing(spot.bearing) <= quarter_turn - 2 * degree
}

// Whether a move starts on one side of a wing, and ends on the other side once the wing has turned.
// The wings are numbered on round the circle without end, so that north is no special case.
spec fn passes_wing(door: Door, wing: Int, from: Bearing, to: Bearing) -> Bool {
  start = door.angle + wing * quarter_turn
  (from < start) != (from + swing(from, to) < start + door.turn)
}

pub spec fn passes_a_wing(door: Door, from: Bearing, to: Bearing) -> Bool {
  any wing: Int { passes_wing(door, wing, from, to) }
}

// Of all the wings, only the two on either side of someone can be passed first.
proof fn only_the_nearest_wings_matter(door: Door, from: Bearing, to: Bearing) {
  claim passes_a_wing(door, from, to)
    != (0 <= door.past_wing(from) + swing(from, to) - door.turn < quarter_turn)

  last_wing = (from - door.angle).floor_div(quarter_turn)
  prove passes_wing(door, last_wing, from, to)
    == (door.past_wing(from) + swing(from, to) < door.turn)
  prove passes_wing(door, last_wing + 1, from, to)
    == (door.past_wing(from) + swing(from, to) >= door.turn + quarter_turn)
}

// Whether a spot is beyond the line that touches the drum at a bearing. That takes
// distance * cos(angle) >= 2 m, and this asks for slightly more, as cos(angle) >= 1 - angle² / 2.
spec fn is_beyond_tangent(spot: Spot, bearing: Bearing) -> Bool {
  angle = swing(bearing, spot.bearing)
  spot.distance * (2 * radian * radian - angle * angle) >= 200 * centimeter * 2 * radian * radian
}

// Whether a walk between two spots outside the drum is sure to miss it. The further out one end is,
// the further round the other can be.
fn misses_drum(from: Spot, to: Spot) -> Bool {
  // It takes a leap, or a walk along the very threshold, to fail this.
  claim if swing(from.bearing, to.bearing).abs() <= 5 * degree {
    result or max(from.distance, to.distance) < 201 * centimeter
  }

  further = i128(max(from.distance, to.distance))
  angle = swing(from.bearing, to.bearing)
  further * (angle * angle) <= (further - wing_length) * (2 * radian * radian)
}

// Whether a move starts and ends in line with one mouth.
pub fn is_through_a_mouth(from: Spot, to: Spot) -> Bool {
  claim result == any side: plan.Side {
    side.mouth().has(from.bearing) and side.mouth().has(to.bearing)
  }

  mouth = from.side().mouth()
  mouth.has(from.bearing) and mouth.has(to.bearing)
}

// The bearing nearest to the wish that's still between the same two wings, once they've turned.
fn between_wings(door: Door, from: Bearing, wish: Spot) -> Bearing {
  claim door.turned().compartment_at(result) == door.compartment_at(from)
  claim 2 * degree <= door.turned().past_wing(result) <= quarter_turn - 2 * degree

  last_wing = from - door.past_wing(from) + door.turn
  room = clearance(wish.distance)
  bearing = from + swing(from, wish.bearing)
  bearing.clamp(last_wing + room, last_wing + quarter_turn - room).floor_mod(full_turn)
}

// What has to be true of every move, while the door makes one tick's turn.
pub spec fn keeps_the_rules(door: Door, build: Build, from: Spot, to: Spot) -> Bool {
  // Nobody crosses a wing. Someone who walks past has a straight line between them and the drum all
  // the way. Someone who rides, steps in or steps out keeps between two wings, and off the axle.
  stays_out = not from.is_in_drum() and not to.is_in_drum()
  crosses_no_wing = if stays_out {
    any bearing: Bearing {
      is_beyond_tangent(from, bearing) and is_beyond_tangent(to, bearing)
    }
  } else {
    not passes_a_wing(door, from.bearing, to.bearing) and to.distance >= 16 * centimeter
  }

  // Nobody steps in, or is pushed in, unless the opening looks wide enough to them.
  steps_in = not from.is_in_drum() and to.is_in_drum()
  is_willing = not steps_in or gap.width_seen(door, from) >= gap.width_needed(build, door.turn)

  // The mouths are the only way into or out of the drum, and the drum is the only way across.
  crosses_no_wall = if from.is_in_drum() != to.is_in_drum() {
    is_through_a_mouth(from, to)
  } else {
    door.turned().place_of(to) == door.place_of(from)
  }

  crosses_no_wing and is_willing and crosses_no_wall
}

// Where someone ends up who tries to move to `wish` while the door makes one tick's turn.
pub fn settle(door: Door, build: Build, from: Spot, wish: Spot) -> Spot {
  claim is_clear_of_wings(door.turned(), result)
  claim keeps_the_rules(door, build, from, result)

  // The referee doesn't interfere with a move that breaks no rule.
  claim if is_fair(door, build, from, wish) { result == wish }

  // Nor does it throw anyone out of the door, or further off than they asked to go.
  claim if from.is_in_drum() and wish.is_in_drum() { result.is_in_drum() }
  claim result == from or result.is_in_drum() or result.distance == wish.distance
  claim from.is_in_drum() or result.is_in_drum() or result == from or result == wish

  bearing = between_wings(door, from.bearing, wish)
  proof only_the_nearest_wings_matter(door, from.bearing, bearing)
  proof only_the_nearest_wings_matter(door, from.bearing, wish.bearing)
  scooped = Spot { distance: max(wish.distance, innermost), bearing }
  if from.is_in_drum() {
    if wish.is_in_drum() or is_through_a_mouth(from, scooped) { return scooped }
    return Spot { distance: max(from.distance, innermost), bearing }
  }

  if wish.is_in_drum() {
    may_enter = is_through_a_mouth(from, scooped) and gap.looks_wide_enough(door, from, build)
    return if may_enter { scooped } else { from }
  }

  if wish.side() == from.side() and misses_drum(from, wish) { wish } else { from }
}

// Whether a spot is on one side's floor, or in a compartment that's open to that side.
pub spec fn is_reached_from(side: plan.Side, door: Door, spot: Spot) -> Bool {
  match door.place_of(spot) {
    :floor(here) => here == side
    :door(n) => any bearing: Bearing {
      side.mouth().has(bearing) and door.compartment_at(bearing) == n
    }
  }
}

pub spec fn is_shut_in(door: Door, spot: Spot) -> Bool {
  not is_reached_from(:outside, door, spot) and not is_reached_from(:inside, door, spot)
}

// The same as `settle`, while time stands still. The wings don't turn, but an opening looks no
// wider for that.
pub fn settle_while_paused(door: Door, build: Build, from: Spot, wish: Spot) -> Spot {
  spec frozen = Door { angle: door.angle }
  spec is_willing = gap.width_seen(door, from) >= gap.width_needed(build, door.turn)
  claim is_clear_of_wings(door, result)
  claim keeps_the_rules(frozen, build, from, result)
  claim from.is_in_drum() or not result.is_in_drum() or is_willing

  // No compartment is open to both sides, so there's no way across until the door turns.
  claim every side: plan.Side {
    if is_reached_from(side, door, from) { is_reached_from(side, door, result) }
  }

  claim if is_shut_in(door, from) { door.place_of(result) == door.place_of(from) }

  // Here too, the referee doesn't interfere with a move that breaks no rule.
  claim if is_fair(frozen, build, from, wish)
      and (from.is_in_drum() or not wish.is_in_drum() or is_willing) {
    result == wish
  }

  steps_in = not from.is_in_drum() and wish.is_in_drum()
  if steps_in and not gap.looks_wide_enough(door, from, build) { return from }
  settle(Door { angle: door.angle }, build, from, wish)
}

spec fn is_fair(door: Door, build: Build, from: Spot, to: Spot) -> Bool {
  avoids_wings = not passes_a_wing(door, from.bearing, to.bearing)
    and to.distance >= 16 * centimeter
    and clearance(to.distance)
      <= door.turned().past_wing(to.bearing)
      <= quarter_turn - clearance(to.distance)

  match (from.is_in_drum(), to.is_in_drum()) {
    (false, false) => from.side() == to.side() and misses_drum(from, to)
    (true, true) => avoids_wings
    (true, false) => avoids_wings and is_through_a_mouth(from, to)
    (false, true) =>
      avoids_wings and is_through_a_mouth(from, to) and gap.looks_wide_enough(door, from, build)
  }
}

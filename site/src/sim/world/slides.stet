// Moving someone during a pause.
part of world

// Takes someone as near to the pointer as they can get, without any time passing.
pub fn World.slide(edit self, who: Int, pointer: Vector) {
  require 0 <= who < @people.size
  spec from = old @people[who].spot

  // Nobody else moves or is pushed, the door doesn't turn, and the guide keeps to her plan.
  claim @people.size == old @people.size
  claim every other, was in old @people { other == who or identical(@people[other], was) }
  claim @floor.door == old @floor.door and identical(@flywheel, old @flywheel)
  claim identical(@tour, old @tour)

  // They're the same person, and are left standing still.
  claim @people[who].profile.build == old @people[who].profile.build
  claim identical(@people[who].body.velocity, Vector {})

  // Their own toss ends, no toss starts, and nobody is bowled over.
  claim identical(@tosses, (old @tosses).filter(thrown => thrown.who != who))
  claim @tally.bowled_over == old @tally.bowled_over

  // However many slides there are in a pause, none gets from the street to the lobby, or back.
  claim every side: plan.Side {
    if moves.is_reached_from(side, @floor.door, from) {
      moves.is_reached_from(side, @floor.door, @people[who].spot)
    }
  }

  // No rider, however bold, leaves their compartment for a pointer that's inside the drum.
  claim if from.is_in_drum() and pointer.length() <= claimed_radius {
    @people[who].place == old @people[who].place
  }

  // Wherever the pointer is, nobody leaves a compartment that's open to neither side.
  claim if moves.is_shut_in(@floor.door, from) { @people[who].place == old @people[who].place }

  for step in slide.route(@floor.door, @floor.walkers[who], pointer) {
    invariant every other, was in old @people { other == who or identical(@people[other], was) }
    invariant if from.is_in_drum() and pointer.length() <= claimed_radius {
      @people[who].place == old @people[who].place
    }

    invariant if moves.is_shut_in(@floor.door, from) {
      @people[who].place == old @people[who].place
    }

    here = @floor.walkers[who].spot
    is_kept_aboard = here.is_in_drum() and pointer.length() <= space.drum_radius
    if not space.keeps_to_floor(here, step) or (is_kept_aboard and not step.is_in_drum()) { break }
    @slide_step(who, step)
  }

  @put_down(who)
  @end_toss(who)
  @strain_grips_of(who)
}

fn World.slide_step(edit self, who: Int, wish: plan.Spot) {
  proved require 0 <= who < @people.size
  proved require space.keeps_to_floor(@floor.walkers[who].spot, wish)
  spec slider = old @floor.walkers[who]
  claim @people[who].spot == moves.settle_while_paused(@floor.door, slider.build, slider.spot, wish)
  claim @floor.door == old @floor.door
  claim every other, was in old @people { other == who or identical(@people[other], was) }

  @floor.slide(who, wish)
  @people[who].move_to(@floor.walkers[who].spot, @floor.place_of(who))
}

fn World.put_down(edit self, who: Int) {
  claim @floor == old @floor and identical(@people[who].body.velocity, Vector {})
  claim every other, was in old @people { other == who or identical(@people[other], was) }

  @people[who].stand_still(Wings.of(@floor.door))
}

// One tick of play, and what it's proved to keep.
part of world

pub fn World.tick(edit self) {
  claim @door_before().angle == old @floor.door.angle

  // Nobody joins or leaves, and nobody's width, speed or nerve changes.
  claim @people.size == old @people.size
  claim every who, was in old @people { @people[who].profile.build == was.profile.build }

  // Everyone's move keeps the rules, judged by the build on their own card.
  claim every who, was in old @people {
    moves.keeps_the_rules(@door_before(), was.profile.build, was.spot, @people[who].spot)
  }

  // The wings turn at the flywheel's speed, which obeys the brake and the hand.
  claim @floor.door.turn == @flywheel.turn()
  claim @flywheel.has_slowed_from(old @flywheel)
  claim @flywheel.has_followed_hand_from(old @flywheel)

  // The crowd can't budge a door that the brake has stopped. Under a still hand, they can turn it
  // by at most 6 degrees a second.
  claim if old @flywheel.is_stopped_by_brake() {
    @flywheel.is_stopped_by_brake() and @floor.door.turn == 0
  }

  claim if old @flywheel.is_held_to_a_creep() {
    @flywheel.is_held_to_a_creep()
      and @floor.door.turn.abs() * plan.ticks_per_second <= 6 * plan.degree
  }

  // A bold rider stays aboard a door that's over 20 rpm, unless the pointer that has their collar
  // is outside the drum.
  claim every who, was in old @people {
    if was.spot.is_in_drum()
        and was.profile.build.nerve >= claimed_nerve
        and @flywheel.rpm() > claimed_rpm {
      @people[who].spot.is_in_drum()
        or (old @tug is some(held) and held.who == who and held.pointer.length() > claimed_radius)
    }
  }

  // A guide who's held keeps to her plan.
  claim if old @is_tugged(cast.guide) { identical(@tour.meeting_point, old @tour.meeting_point) }

  // Neither a slip nor a knock starts a toss, and without a toss nobody is bowled over.
  claim @tosses.size <= old @tosses.size
  claim if old @tosses.is_empty() { @tally.bowled_over == old @tally.bowled_over }

  @flywheel.tick(@people.sum(person => person.body.torque_on_door()))
  wishes = @choose_steps()
  @take_steps(wishes)
  @update_tosses()
  @find_touches()
  @update_hands()
  are_hands_joined = @pairs.all(companions => companions.bond is :holding)
  @tour.tick(@people, are_hands_joined, @is_tugged(cast.guide))
  if @tour.is_ready_to_leave { @send_guide_across() }
  @chatter.tick(@people, @flywheel.rpm(), @tour.side())
  @update_tug()
}

// The door as it stood before the last tick, with the turn that it then made.
spec fn World.door_before(self) -> Door {
  Door { ..@floor.door, angle: (@floor.door.angle - @floor.door.turn).floor_mod(plan.full_turn) }
}

fn World.take_steps(edit self, wishes: [plan.Spot]) {
  proved require wishes.size == @people.size
  proved require every who, wish in wishes { space.keeps_to_floor(@floor.walkers[who].spot, wish) }
  claim every who, was in old @floor.walkers {
    if was.spot.is_in_drum() and wishes[who].is_in_drum() { @floor.walkers[who].spot.is_in_drum() }
  }

  claim @tally.bowled_over == old @tally.bowled_over
  claim @floor.door.turn == @flywheel.turn()
  claim @door_before().angle == old @floor.door.angle
  claim every who, was in old @floor.walkers {
    moves.keeps_the_rules(@door_before(), was.build, was.spot, @floor.walkers[who].spot)
  }

  @floor.tick(@flywheel.turn(), wishes)
  for who in 0..@people.size {
    invariant every anyone in @people { anyone.has_true_body() }
    invariant every n in 0..who { @people[n].place == @floor.door.place_of(@people[n].spot) }

    edit person = @people[who]
    laps_before = person.extra_laps()
    person.arrive(@floor.walkers[who].spot, @floor.place_of(who))
    person.update_feelings(@flywheel.spin)
    if person.extra_laps() > laps_before {
      @tally.extra_laps += 1
      @chatter.say(who, :extra_lap, @people)
    }
  }
}

fn World.find_touches(edit self) {
  claim @floor == old @floor

  wings = Wings.of(@floor.door)
  for who in 0..@people.size {
    person = @people[who]
    var touches = touch.surfaces_near(person.position(), person.body.reach(), wings)
    for neighbor, other in @people {
      if neighbor == who { continue }
      contact = person.body.touch_of(other.body, is_first: who < neighbor) else continue

      // Someone who's slammed into the glass is flat enough to reach whoever is behind it.
      is_shielded = (@is_handled(who) or @is_handled(neighbor))
        and touch.is_blocked(person.position(), other.position(), wings)
      if not is_shielded { touches.push(contact) }
    }

    @people[who].body.feel(touches)
  }
}

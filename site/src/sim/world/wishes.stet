// Where each person would step next, if the referee let them.
part of world

// The physics only proposes these moves. The floor decides what happens.
fn World.choose_steps(edit self) -> List<plan.Spot> {
  claim @floor == old @floor
  claim result.size == @people.size
  claim every who, wish in result { @is_safe_wish(who, wish) }

  riders = @floor.headcount().compartments
  traffic = Traffic { door: @floor.door, wheel: @flywheel, riders }
  var wishes = List<plan.Spot>()
  for who in 0..@people.size {
    force = @drive(who, traffic)
    wishes.push(@wish_of(who, force))
  }

  wishes
}

fn World.wish_of(self, who: Int, force: Vector) -> plan.Spot {
  claim @is_safe_wish(who, result)

  person = @people[who]
  if @is_hanging_on(who) {
    next = person.body.next_position(force + hanging.pull_of_arms(person))
    return hanging.kept_aboard(space.spot_of(next))
  }

  // The floor's edges are soft, and a hard enough shove would go through them.
  wish = space.spot_of(person.body.next_position(force))
  if space.keeps_to_floor(person.spot, wish) { wish } else { person.spot }
}

spec fn World.is_safe_wish(self, who: Int, wish: plan.Spot) -> Bool {
  walker = @floor.walkers[who]
  is_bound_to_stay = walker.spot.is_in_drum()
    and walker.build.nerve >= claimed_nerve
    and @flywheel.rpm() > claimed_rpm
    and not (@tug is some(held) and held.who == who and held.pointer.length() > claimed_radius)
  space.keeps_to_floor(walker.spot, wish) and (not is_bound_to_stay or wish.is_in_drum())
}

// Works someone's legs, and returns the force on them from legs, hands and the collar.
fn World.drive(edit self, who: Int, traffic: Traffic) -> Vector {
  claim @floor == old @floor

  if @is_tumbling(who) {
    @people[who].tumble()
    return toss.drag_on(@people[who].body)
  }

  (goal, collar) = (@goal_of(who), @tug_on(who))
  var arms = Vector {}
  for companions in @pairs { arms += companions.pull_on(who, @people) }

  if collar is some(held) {
    @people[who].be_dragged(held.pointer)
    return arms + held.pull_on(@people[who], traffic.door)
  }

  if @is_hanging_on(who) {
    @people[who].dangle()
    return arms
  }

  if @leader_of(who) is some(leader) {
    @people[who].stumble(@people[leader].position())
    return arms + tug.effort_to_keep_up(@people[who], @people[leader], traffic.door)
  }

  edit person = @people[who]
  person.walk(steering.wanted_velocity(person, goal, traffic), goal.target)
  arms + (person.effort() + steering.heels_force(person, goal, traffic))
}

pub fn World.goal_of(self, who: Int) -> Goal {
  usual = @tour.goal_for(who, @people)
  lost = @sought_by(who) else return usual
  pair.search_goal(@people[who], @people[lost], usual)
}

pub fn World.is_hanging_on(self, who: Int) -> Bool {
  hanging.is_hanging_on(@people[who], @flywheel, @tug_on(who))
}

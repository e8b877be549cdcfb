// The whole simulation, which knows nothing about the page.
import random
import ../rules/floor { Floor, Headcount, Walker }
import ../rules/gap
import ../rules/moves
import ../rules/plan { Door }
import ./cast { GroupSize }
import ./chatter { Chatter }
import ./flywheel { Flywheel }
import ./hanging
import ./pair { Pair }
import ./person { Person }
import ./slide
import ./space { Vector }
import ./steering { Goal, Traffic }
import ./toss { Toss }
import ./touch { Wings }
import ./tour { Tour }
import ./tug { Tug }

pub data Tally { lost_grips: Int = 0, reunions: Int = 0, extra_laps: Int = 0, bowled_over: Int = 0 }

pub type World {
  pub readonly floor: Floor,
  pub readonly chatter: Chatter,
  pub readonly people: List<Person> = [],
  pub readonly pairs: List<Pair> = [],
  pub readonly tally: Tally = Tally {},
  pub readonly tour: Tour = Tour(:inside),
  pub readonly tug: Tug? = none,
  pub readonly tosses: List<Toss> = [],
  pub flywheel: Flywheel = Flywheel(),
}
  // The people who are drawn and counted are the very walkers whom the referee judges.
  claim @people.size == @floor.walkers.size
  claim every who, person in @people {
    @floor.walkers[who] == Walker { build: person.profile.build, spot: person.spot }
  }
  claim every person in @people { person.place == @floor.door.place_of(person.spot) }
  claim every person in @people { person.has_true_body() }

  // Nobody's middle is ever off the floor.
  claim every walker in @floor.walkers { space.is_on_floor(walker.spot) }

// A group that has just got off the coach. The same seed always gives the same group.
pub fn World.new(size: GroupSize, seed: Int) -> World {
  claim result.people.size == size

  var rng = random.new(seed)
  var world = World { floor: Floor(45 * plan.degree), chatter: Chatter(seed) }
  for who, profile in cast.make_group(size, edit rng) {
    person = Person(profile, starting_position(who, size))
    if not space.is_on_floor(person.spot) { panic("the line is too long for the street") }
    world.floor.add(Walker { build: profile.build, spot: person.spot })
    world.people.push(person)
  }

  world.pairs = pair.pairs_among(world.people)
  world.chatter.say(cast.guide, :lead_on(:inside), world.people)
  world
}

// The line winds back and forth behind the guide, so that companions start side by side.
fn starting_position(who: Int, size: GroupSize) -> Vector {
  if who == cast.guide { return Vector { x: -245.0 } }
  row_size = (size - 1).ceil_div(4)
  (row, seat) = ((who - 1) / row_size, (who - 1) % row_size)
  across = (F64(seat) - F64(row_size - 1) / 2.0) * 66.0
  Vector { x: -313.0 - F64(row) * 66.0, y: if row % 2 == 0 { across } else { -across } }
}

pub fn World.tick(edit self) {
  claim @door_before().angle == old @floor.door.angle

  // Nobody joins or leaves, and nobody's width, speed or nerve changes.
  claim @people.size == old @people.size
  claim every who, was in old @people { @people[who].profile.build == was.profile.build }

  // Everyone's move keeps the rules, judged by the build on their own card.
  claim every who, was in old @people {
    moves.keeps_the_rules(@door_before(), was.profile.build, was.spot, @people[who].spot)
  }

  // The wings turn at the flywheel's speed, which obeys the brake and the hand.
  claim @floor.door.turn == @flywheel.turn()
  claim @flywheel.has_slowed_from(old @flywheel)
  claim @flywheel.has_followed_hand_from(old @flywheel)

  // The crowd can't budge a door that the brake has stopped. Under a still hand, they can turn it
  // by at most 6 degrees a second.
  claim if old @flywheel.is_stopped_by_brake() {
    @flywheel.is_stopped_by_brake() and @floor.door.turn == 0
  }

  claim if old @flywheel.is_held_to_a_creep() {
    @flywheel.is_held_to_a_creep()
      and @floor.door.turn.abs() * plan.ticks_per_second <= 6 * plan.degree
  }

  // A bold rider stays aboard a door that's over 20 rpm, unless the pointer that has their collar
  // is outside the drum.
  claim every who, was in old @people {
    if was.spot.is_in_drum() and was.profile.build.nerve >= 60 and @flywheel.rpm() > 20.0 {
      @people[who].spot.is_in_drum()
        or (old @tug is some(held) and held.who == who and held.pointer.length() > 200.0)
    }
  }

  // A guide who's held keeps to her plan.
  claim if old @is_tugged(cast.guide) { identical(@tour.meeting_point, old @tour.meeting_point) }

  // Neither a slip nor a knock starts a toss, and without a toss nobody is bowled over.
  claim @tosses.size <= old @tosses.size
  claim if old @tosses.is_empty() { @tally.bowled_over == old @tally.bowled_over }

  @flywheel.tick(@people.sum(person => person.body.torque_on_door()))
  wishes = @choose_steps()
  @take_steps(wishes)
  @update_tosses()
  @find_touches()
  @update_hands()
  are_hands_joined = @pairs.all(companions => companions.bond is :holding)
  @tour.tick(@people, are_hands_joined, @is_tugged(cast.guide))
  if @tour.is_ready_to_leave { @send_guide_across() }
  @chatter.tick(@people, @flywheel.rpm(), @tour.side())
  @update_tug()
}

// The door as it stood before the last tick, with the turn that it then made.
spec fn World.door_before(self) -> Door {
  Door { ..@floor.door, angle: (@floor.door.angle - @floor.door.turn).floor_mod(plan.full_turn) }
}

// The guide has to walk there, so neither of these moves anyone.
pub fn World.send_guide_to(edit self, point: Vector) {
  claim @floor == old @floor and identical(@people, old @people)

  @follow_plan(Tour.meeting_near(point))
}

pub fn World.send_guide_across(edit self) {
  claim @floor == old @floor and identical(@people, old @people)

  @follow_plan(Tour(@tour.side().opposite()))
}

// Tugs and tosses only move people in the ticks that follow, and leave the brake as it is.
spec fn World.has_same_door_and_spots_as(self, before: World) -> Bool {
  @floor == before.floor and identical(@flywheel, before.flywheel)
}

pub fn World.take_collar(edit self, who: Int, pointer: Vector) {
  require 0 <= who < @people.size
  claim @has_same_door_and_spots_as(old self)
  claim @is_tugged(who) and not @is_tumbling(who)

  @tug = Tug { who, pointer }
  @end_toss(who)
}

pub fn World.pull_collar_to(edit self, pointer: Vector) {
  claim @has_same_door_and_spots_as(old self)
  claim (@tug is none) == (old @tug is none)

  if edit @tug is some(held) { held.pointer = pointer }
}

// An interruption drops the collar, and only a release can be a toss.
pub fn World.drop_collar(edit self) {
  claim @has_same_door_and_spots_as(old self)
  claim @tug is none and identical(@tosses, old @tosses)

  @tug = none
}

pub fn World.release_collar(edit self) {
  claim @has_same_door_and_spots_as(old self)
  claim @tug is none

  held = @tug.take() else return
  person = @people[held.who]
  if not person.spot.is_in_drum() and person.body.velocity.length() >= toss.least_throw {
    @start_toss(held.who, person.body.velocity)
  }
}

// Returns false if they're riding or held.
pub fn World.toss_toward_axle(edit self, who: Int) -> Bool {
  claim @has_same_door_and_spots_as(old self)
  claim if result { @is_tumbling(who) } else { identical(self, old self) }

  if @people[who].spot.is_in_drum() or @is_tugged(who) { return false }
  @end_toss(who)
  @start_toss(who, @people[who].position().with_length(-toss.throw_by_key))
  true
}

// Someone who starts at a wall bounces at once, or their first step into it would stop them dead.
fn World.start_toss(edit self, who: Int, velocity: Vector) {
  edit body = @people[who].body
  body.velocity = velocity
  body.velocity = toss.rebound(body, Wings.of(@floor.door))
  @tosses.push(Toss { who })
}

// Takes someone as near to the pointer as they can get, without any time passing.
pub fn World.slide(edit self, who: Int, pointer: Vector) {
  require 0 <= who < @people.size
  spec from = old @people[who].spot

  // Nobody else moves or is pushed, the door doesn't turn, and the guide keeps to her plan.
  claim @people.size == old @people.size
  claim every other, was in old @people { other == who or identical(@people[other], was) }
  claim @floor.door == old @floor.door and identical(@flywheel, old @flywheel)
  claim identical(@tour, old @tour)

  // They're the same person, and are left standing still.
  claim @people[who].profile.build == old @people[who].profile.build
  claim identical(@people[who].body.velocity, Vector {})

  // Their own toss ends, no toss starts, and nobody is bowled over.
  claim identical(@tosses, (old @tosses).filter(thrown => thrown.who != who))
  claim @tally.bowled_over == old @tally.bowled_over

  // However many slides there are in a pause, none gets from the street to the lobby, or back.
  claim every side: plan.Side {
    if moves.is_reached_from(side, @floor.door, from) {
      moves.is_reached_from(side, @floor.door, @people[who].spot)
    }
  }

  // No rider, however bold, leaves their compartment for a pointer that's inside the drum.
  claim if from.is_in_drum() and pointer.length() <= 200.0 {
    @people[who].place == old @people[who].place
  }

  // Wherever the pointer is, nobody leaves a compartment that's open to neither side.
  claim if moves.is_shut_in(@floor.door, from) { @people[who].place == old @people[who].place }

  for step in slide.route(@floor.door, @floor.walkers[who], pointer) {
    invariant every other, was in old @people { other == who or identical(@people[other], was) }
    invariant if from.is_in_drum() and pointer.length() <= 200.0 {
      @people[who].place == old @people[who].place
    }

    invariant if moves.is_shut_in(@floor.door, from) {
      @people[who].place == old @people[who].place
    }

    here = @floor.walkers[who].spot
    is_kept_aboard = here.is_in_drum() and pointer.length() <= space.drum_radius
    if not space.keeps_to_floor(here, step) or (is_kept_aboard and not step.is_in_drum()) { break }
    @slide_step(who, step)
  }

  @put_down(who)
  @end_toss(who)
  @strain_grips_of(who)
}

fn World.slide_step(edit self, who: Int, wish: plan.Spot) {
  proved require 0 <= who < @people.size
  proved require space.keeps_to_floor(@floor.walkers[who].spot, wish)
  spec slider = old @floor.walkers[who]
  claim @people[who].spot == moves.settle_while_paused(@floor.door, slider.build, slider.spot, wish)
  claim @floor.door == old @floor.door
  claim every other, was in old @people { other == who or identical(@people[other], was) }

  @floor.slide(who, wish)
  edit person = @people[who]
  furthest = copy person.furthest
  person.arrive(@floor.walkers[who].spot, @floor.place_of(who))

  // Laps are counted during play, so a slide mustn't use one up.
  person.furthest = min(person.furthest, furthest)
}

fn World.put_down(edit self, who: Int) {
  claim @floor == old @floor and identical(@people[who].body.velocity, Vector {})
  claim every other, was in old @people { other == who or identical(@people[other], was) }

  @people[who].stand_still(Wings.of(@floor.door))
}

// A grip breaks at once, but it takes time to join hands again.
fn World.strain_grips_of(edit self, who: Int) {
  claim @floor == old @floor and identical(@people, old @people)
  claim identical(@tally, Tally { ..old @tally, lost_grips: @tally.lost_grips })

  wings = Wings.of(@floor.door)
  for n in 0..@pairs.size {
    if @pairs[n].bond is :holding and @pairs[n].partner_of(who) is not none {
      @update_pair(n, wings)
    }
  }
}

fn World.end_toss(edit self, who: Int) { @tosses.retain(thrown => thrown.who != who) }

pub fn World.is_tumbling(self, who: Int) -> Bool { @tosses.any(thrown => thrown.who == who) }

pub fn World.is_handled(self, who: Int) -> Bool { @is_tugged(who) or @is_tumbling(who) }

pub fn World.tug_on(self, who: Int) -> Tug? {
  if @tug is some(held) and held.who == who { held } else { none }
}

pub fn World.is_tugged(self, who: Int) -> Bool { @tug_on(who) is not none }

pub fn World.is_hanging_on(self, who: Int) -> Bool {
  hanging.is_hanging_on(@people[who], @flywheel, @tug_on(who))
}

pub fn World.headcount(self) -> Headcount {
  claim result.outside + result.compartments.sum() + result.inside == @people.size
  claim result.outside == @count_at(:floor(:outside))
  claim result.inside == @count_at(:floor(:inside))
  claim every n in 0..4 { result.compartments[n] == @count_at(:door(n)) }

  @floor.headcount()
}

spec fn World.count_at(self, place: plan.Place) -> Int {
  @people.count(person => person.place == place)
}

// The companion whom someone is looking for.
pub fn World.sought_by(self, who: Int) -> Int? {
  for companions in @pairs {
    if companions.sought_by(who, @people) is some(lost) { return lost }
  }

  none
}

// The companions whose hands someone is holding.
pub fn World.held_by(self, who: Int) -> List<Int> {
  @pairs.filter_map(two => if two.bond is :holding { two.partner_of(who) } else { none })
}

// The companion whom someone goes along with, if a chain of hands links them to the collar.
fn World.leader_of(self, who: Int) -> Int? {
  held = (try @tug).who
  (low, high) = (min(who, held), max(who, held))
  links = @pairs.count(two => two.bond is :holding and low <= two.first < high)
  if who == held or links < high - low { return none }
  if who < held { who + 1 } else { who - 1 }
}

pub fn World.goal_of(self, who: Int) -> Goal {
  usual = @tour.goal_for(who, @people)
  lost = @sought_by(who) else return usual
  pair.search_goal(@people[who], @people[lost], usual)
}

// The physics only proposes these moves. The floor decides what happens.
fn World.choose_steps(edit self) -> List<plan.Spot> {
  claim @floor == old @floor
  claim result.size == @people.size
  claim every who, wish in result { @is_safe_wish(who, wish) }

  riders = @floor.headcount().compartments
  traffic = Traffic { door: @floor.door, wheel: @flywheel, riders }
  var wishes = List<plan.Spot>()
  for who in 0..@people.size {
    force = @drive(who, traffic)
    wishes.push(@wish_of(who, force))
  }

  wishes
}

fn World.wish_of(self, who: Int, force: Vector) -> plan.Spot {
  claim @is_safe_wish(who, result)

  person = @people[who]
  if @is_hanging_on(who) {
    next = person.body.next_position(force + hanging.pull_of_arms(person))
    return hanging.kept_aboard(space.spot_of(next))
  }

  // The floor's edges are soft, and a hard enough shove would go through them.
  wish = space.spot_of(person.body.next_position(force))
  if space.keeps_to_floor(person.spot, wish) { wish } else { person.spot }
}

spec fn World.is_safe_wish(self, who: Int, wish: plan.Spot) -> Bool {
  walker = @floor.walkers[who]
  is_bound_to_stay = walker.spot.is_in_drum()
    and walker.build.nerve >= 60
    and @flywheel.rpm() > 20.0
    and not (@tug is some(held) and held.who == who and held.pointer.length() > 200.0)
  space.keeps_to_floor(walker.spot, wish) and (not is_bound_to_stay or wish.is_in_drum())
}

// Works someone's legs, and returns the force on them from legs, hands and the collar.
fn World.drive(edit self, who: Int, traffic: Traffic) -> Vector {
  claim @floor == old @floor

  if @is_tumbling(who) {
    @people[who].tumble()
    return toss.drag_on(@people[who].body)
  }

  (goal, collar) = (@goal_of(who), @tug_on(who))
  var arms = Vector {}
  for companions in @pairs { arms += companions.pull_on(who, @people) }

  if collar is some(held) {
    @people[who].be_dragged(held.pointer)
    return arms + held.pull_on(@people[who], traffic.door)
  }

  if @is_hanging_on(who) {
    @people[who].dangle()
    return arms
  }

  if @leader_of(who) is some(leader) {
    @people[who].stumble(@people[leader].position())
    return arms + tug.effort_to_keep_up(@people[who], @people[leader], traffic.door)
  }

  edit person = @people[who]
  person.walk(steering.wanted_velocity(person, goal, traffic), goal.target)
  arms + (person.effort() + steering.heels_force(person, goal, traffic))
}

fn World.take_steps(edit self, wishes: [plan.Spot]) {
  proved require wishes.size == @people.size
  proved require every who, wish in wishes { space.keeps_to_floor(@floor.walkers[who].spot, wish) }
  claim every who, was in old @floor.walkers {
    if was.spot.is_in_drum() and wishes[who].is_in_drum() { @floor.walkers[who].spot.is_in_drum() }
  }

  claim @tally.bowled_over == old @tally.bowled_over
  claim @floor.door.turn == @flywheel.turn()
  claim @door_before().angle == old @floor.door.angle
  claim every who, was in old @floor.walkers {
    moves.keeps_the_rules(@door_before(), was.build, was.spot, @floor.walkers[who].spot)
  }

  @floor.tick(@flywheel.turn(), wishes)
  for who in 0..@people.size {
    invariant every anyone in @people { anyone.has_true_body() }

    edit person = @people[who]
    laps_before = person.extra_laps()
    person.arrive(@floor.walkers[who].spot, @floor.place_of(who))
    person.update_feelings(@flywheel.spin)
    if person.extra_laps() > laps_before {
      @tally.extra_laps += 1
      @chatter.say(who, :extra_lap, @people)
    }
  }
}

fn World.update_tosses(edit self) {
  claim @floor == old @floor
  claim @tosses.size <= old @tosses.size
  claim if old @tosses.is_empty() { @tally == old @tally }

  wings = Wings.of(@floor.door)
  for n in reverse 0..@tosses.size {
    who = @tosses[n].who
    @bowl_over(n, wings)
    @people[who].body.velocity = toss.rebound(@people[who].body, wings)
    if toss.is_over(@people[who]) { _ = @tosses.remove(n) }
  }
}

// Knocks aside everyone whom toss `n` is hitting for the first time.
fn World.bowl_over(edit self, n: Int, wings: Wings) {
  claim @floor == old @floor and @tosses.size == old @tosses.size

  who = @tosses[n].who
  for other in 0..@people.size {
    if other == who or @tosses[n].bowled.has(other) { continue }
    knock = toss.knock(@people[who].body, @people[other].body, wings) else continue
    @people[other].take_knock(knock)
    @tosses[n].bowled.push(other)
    @tally.bowled_over += 1
  }
}

fn World.find_touches(edit self) {
  claim @floor == old @floor

  wings = Wings.of(@floor.door)
  for who in 0..@people.size {
    person = @people[who]
    var touches = touch.surfaces_near(person.position(), person.body.reach(), wings)
    for neighbor, other in @people {
      if neighbor == who { continue }
      contact = person.body.touch_of(other.body, is_first: who < neighbor) else continue

      // Someone who's slammed into the glass is flat enough to reach whoever is behind it.
      is_shielded = (@is_handled(who) or @is_handled(neighbor))
        and touch.is_blocked(person.position(), other.position(), wings)
      if not is_shielded { touches.push(contact) }
    }

    @people[who].body.feel(touches)
  }
}

fn World.update_hands(edit self) {
  claim @floor == old @floor and @tally.bowled_over == old @tally.bowled_over

  wings = Wings.of(@floor.door)
  for n in 0..@pairs.size { @update_pair(n, wings) }
}

fn World.update_pair(edit self, n: Int, wings: Wings) {
  claim @floor == old @floor and @tally.bowled_over == old @tally.bowled_over
  claim if old @pairs[n].bond is :holding {
    identical(@people, old @people)
      and identical(@tally, Tally { ..old @tally, lost_grips: @tally.lost_grips })
  }

  change = @pairs[n].tick(@people, wings) else return
  (first, second) = (@pairs[n].first, @pairs[n].second)
  match change {
    :lost_grip => {
      @tally.lost_grips += 1
      @chatter.say(first, :lost(@people[second].profile.name), @people)
    }
    :reunited => {
      @tally.reunions += 1
      for who in [first, second] { @people[who].seconds_of_joy = 1.6 }
      @chatter.say(second, :found(@people[first].profile.name), @people)
    }
  }
}

fn World.update_tug(edit self) {
  held = @tug else return
  if held.is_refused_by(@people[held.who], @floor.door) { @chatter.protest(held.who, @people) }
  @tug = held.after_tick(@people[held.who])
}

fn World.follow_plan(edit self, take next: Tour) {
  if next.side() != @tour.side() { @chatter.say(cast.guide, :lead_on(next.side()), @people) }
  @tour = next
}

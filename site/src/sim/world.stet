// The whole simulation, which knows nothing about the page.
import random
import ../rules/floor { Floor, Walker }
import ../rules/plan
import ./cast { GroupSize }
import ./flywheel { Flywheel }
import ./pair { Pair }
import ./person { Person }
import ./space { Vector }
import ./steering { Goal, Traffic }
import ./touch { Wings }
import ./tour { Tour }

pub data Tally { lost_grips: Int = 0, reunions: Int = 0, extra_laps: Int = 0 }

// `people` is in the same order as the floor's walkers.
pub type World {
  pub readonly floor: Floor,
  pub readonly people: List<Person> = [],
  pub readonly pairs: List<Pair> = [],
  pub readonly tally: Tally = Tally {},
  pub readonly tour: Tour = Tour(:inside),
  pub flywheel: Flywheel = Flywheel(),
}

// A group that has just got off the coach. The same seed always gives the same group.
pub fn World.new(size: GroupSize, seed: Int) -> World {
  var rng = random.new(seed)
  var world = World { floor: Floor(45 * plan.degree) }
  for who, profile in cast.make_group(size, edit rng) {
    person = Person(profile, starting_position(who, size))
    world.floor.add(Walker { build: profile.build, spot: person.spot })
    world.people.push(person)
  }

  world.pairs = pair.pairs_among(world.people)
  world
}

// The line winds back and forth behind the guide, so that companions start side by side.
fn starting_position(who: Int, size: GroupSize) -> Vector {
  if who == cast.guide { return Vector { x: -245.0 } }
  row_size = (size - 1).ceil_div(4)
  (row, seat) = ((who - 1) / row_size, (who - 1) % row_size)
  across = (F64(seat) - F64(row_size - 1) / 2.0) * 66.0
  Vector { x: -313.0 - F64(row) * 66.0, y: if row % 2 == 0 { across } else { -across } }
}

pub fn World.tick(edit self) {
  @flywheel.tick(@people.sum(person => person.body.torque_on_door()))
  @move_everyone()
  @find_touches()
  @update_hands()
  @tour.tick(@people, @pairs.all(companions => companions.bond is :holding))
}

pub fn World.send_guide_to(edit self, point: Vector) { @tour = Tour.meeting_near(point) }
pub fn World.send_guide_across(edit self) { @tour = Tour(@tour.side().opposite()) }

// The companion whom someone is looking for.
pub fn World.sought_by(self, who: Int) -> Int? {
  for companions in @pairs {
    if companions.sought_by(who, @people) is some(lost) { return lost }
  }

  none
}

// The companions whose hands someone is holding.
pub fn World.held_by(self, who: Int) -> List<Int> {
  @pairs.filter_map(two => if two.bond is :holding { two.partner_of(who) } else { none })
}

pub fn World.goal_of(self, who: Int) -> Goal {
  usual = @tour.goal_for(who, @people)
  lost = @sought_by(who) else return usual
  pair.search_goal(@people[who], @people[lost], usual)
}

// The physics only proposes these moves. The floor decides what happens.
fn World.move_everyone(edit self) {
  riders = @floor.headcount().compartments
  traffic = Traffic { door: @floor.door, wheel: @flywheel, riders }
  var wishes = List<plan.Spot>()
  for who in 0..@people.size {
    goal = @goal_of(who)
    var force = Vector {}
    for companions in @pairs { force += companions.pull_on(who, @people) }

    edit person = @people[who]
    person.walk(steering.wanted_velocity(person, goal, traffic), goal.target)
    force += person.effort() + steering.heels_force(person, goal, traffic)
    wishes.push(space.spot_of(person.body.next_position(force)))
  }

  @floor.tick(@flywheel.turn(), wishes)
  for who, edit person in @people {
    laps_before = person.extra_laps()
    person.arrive(@floor.walkers[who].spot, @floor.place_of(who))
    person.update_feelings(@flywheel.spin)
    if person.extra_laps() > laps_before { @tally.extra_laps += 1 }
  }
}

fn World.find_touches(edit self) {
  wings = Wings.of(@floor.door)
  for who in 0..@people.size {
    person = @people[who]
    var touches = touch.surfaces_near(person.position(), person.body.reach(), wings)
    for neighbor, other in @people {
      if neighbor != who and person.body.touch_of(other.body) is some(contact) {
        touches.push(contact)
      }
    }

    @people[who].body.feel(touches)
  }
}

fn World.update_hands(edit self) {
  wings = Wings.of(@floor.door)
  for edit companions in @pairs {
    change = companions.tick(@people, wings) else continue
    match change {
      :lost_grip => @tally.lost_grips += 1
      :reunited => {
        @tally.reunions += 1
        for who in [companions.first, companions.second] { @people[who].seconds_of_joy = 1.6 }
      }
    }
  }
}

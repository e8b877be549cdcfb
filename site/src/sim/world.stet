// The whole simulation, which knows nothing about the page. This file has the world itself, its
// headcount and the guide's plans, and its parts have the rest.
import random
import ../rules/floor { Floor, Headcount, Walker }
import ../rules/gap
import ../rules/moves
import ../rules/plan { Door }
import ./cast { GroupSize }
import ./chatter { Chatter }
import ./flywheel { Flywheel }
import ./hanging
import ./pair { Pair }
import ./person { Person }
import ./slide
import ./space { Vector }
import ./steering { Goal, Traffic }
import ./toss { Toss }
import ./touch { Wings }
import ./tour { Tour }
import ./tug { Tug }

part world/tick, world/wishes, world/hands, world/tugs, world/tosses, world/slides

// The claims have their own figures for a bold rider's nerve, a wild spin and the drum's radius,
// taken from the rules in README.md. If they used those in hanging.stet and space.stet, a slip
// there would change the claims along with the code, and still be proved.
const claimed_nerve = 60
const claimed_rpm = 20.0
const claimed_radius = 200.0

pub data Tally { lost_grips: Int = 0, reunions: Int = 0, extra_laps: Int = 0, bowled_over: Int = 0 }

pub type World {
  pub readonly floor: Floor,
  pub readonly chatter: Chatter,
  pub readonly people: List<Person> = [],
  pub readonly pairs: List<Pair> = [],
  pub readonly tally: Tally = Tally {},
  pub readonly tour: Tour = Tour(:inside),
  pub readonly tug: Tug? = none,
  pub readonly tosses: List<Toss> = [],
  pub flywheel: Flywheel = Flywheel(),
}
  // The people who are drawn and counted are the very walkers whom the referee judges.
  claim @people.size == @floor.walkers.size
  claim every who, person in @people {
    @floor.walkers[who] == Walker { build: person.profile.build, spot: person.spot }
  }
  claim every person in @people { person.place == @floor.door.place_of(person.spot) }
  claim every person in @people { person.has_true_body() }

  // Nobody's middle is ever off the floor.
  claim every walker in @floor.walkers { space.is_on_floor(walker.spot) }

// A group that has just got off the coach. The same seed always gives the same group.
pub fn World.new(size: GroupSize, seed: Int) -> World {
  claim result.people.size == size

  var rng = random.new(seed)
  var world = World { floor: Floor(45 * plan.degree), chatter: Chatter(seed) }
  for who, profile in cast.make_group(size, edit rng) {
    person = Person(profile, starting_position(who, size))
    if not space.is_on_floor(person.spot) { panic("the line is too long for the street") }
    world.floor.add(Walker { build: profile.build, spot: person.spot })
    world.people.push(person)
  }

  world.pairs = pair.pairs_among(world.people)
  world.chatter.say(cast.guide, :lead_on(:inside), world.people)
  world
}

// The line winds back and forth behind the guide, so that companions start side by side.
fn starting_position(who: Int, size: GroupSize) -> Vector {
  if who == cast.guide { return Vector { x: -245.0 } }
  row_size = (size - 1).ceil_div(4)
  (row, seat) = ((who - 1) / row_size, (who - 1) % row_size)
  across = (F64(seat) - F64(row_size - 1) / 2.0) * 66.0
  Vector { x: -313.0 - F64(row) * 66.0, y: if row % 2 == 0 { across } else { -across } }
}

pub fn World.headcount(self) -> Headcount {
  claim result.outside + result.compartments.sum() + result.inside == @people.size
  claim result.outside == @count_at(:floor(:outside))
  claim result.inside == @count_at(:floor(:inside))
  claim every n in 0..4 { result.compartments[n] == @count_at(:door(n)) }

  @floor.headcount()
}

spec fn World.count_at(self, place: plan.Place) -> Int {
  @people.count(person => person.place == place)
}

// The guide has to walk there, so neither of these moves anyone.
pub fn World.send_guide_to(edit self, point: Vector) {
  claim @floor == old @floor and identical(@people, old @people)

  @follow_plan(Tour.meeting_near(point))
}

pub fn World.send_guide_across(edit self) {
  claim @floor == old @floor and identical(@people, old @people)

  @follow_plan(Tour(@tour.side().opposite()))
}

fn World.follow_plan(edit self, take next: Tour) {
  if next.side() != @tour.side() { @chatter.say(cast.guide, :lead_on(next.side()), @people) }
  @tour = next
}

pub fn World.is_handled(self, who: Int) -> Bool { @is_tugged(who) or @is_tumbling(who) }

// Tugs and tosses only move people in the ticks that follow, and leave the brake as it is.
spec fn World.has_same_door_and_spots_as(self, before: World) -> Bool {
  @floor == before.floor and identical(@flywheel, before.flywheel)
}

// Two companions, who hold hands until the door parts them, and then look for each other.
import ./person { Person }
import ./space { Vector, tick_seconds }
import ./steering { Goal }
import ./touch { Wings }

// These are gaps between two bodies, in centimeters.
const slack_gap = 16.0
const joining_gap = 24.0
pub const breaking_gap = 62.0

const arm_stiffness = 13.0

// It takes a moment to get over losing a grip, and after long enough the guide matters more.
const seconds_of_shock = 1.2
const seconds_of_patience = 24.0

pub type Bond = holding | parted(seeker: Int, seconds: F64)
pub type Change = lost_grip | reunited

pub data Pair { first: Int, second: Int, bond: Bond = :holding }

// A party is a run of consecutive numbers, and each of them holds hands with the next.
pub fn pairs_among(people: [Person]) -> List<Pair> {
  // World.leader_of relies on these.
  claim every two in result { two.second == two.first + 1 }
  claim every n in 1..result.size { result[n - 1].first < result[n].first }

  var pairs = List<Pair>()
  for second in 1..people.size {
    first = second - 1
    if people[first].profile.party == people[second].profile.party {
      pairs.push(Pair { first, second })
    }
  }

  pairs
}

pub fn Pair.partner_of(self, who: Int) -> Int? {
  if who == @first { @second } else if who == @second { @first } else { none }
}

// Both look if they're on the same side, but only the seeker will brave the door for it.
pub fn Pair.sought_by(self, who: Int, people: [Person]) -> Int? {
  :parted(seeker, seconds) = @bond else return none
  are_on_one_side =
    people[@first].place is :floor(_) and people[@first].place == people[@second].place
  if are_on_one_side or (seeker == who and seconds < seconds_of_patience) {
    @partner_of(who)
  } else {
    none
  }
}

// The pull of a held hand.
pub fn Pair.pull_on(self, who: Int, people: [Person]) -> Vector {
  partner = @partner_of(who) else return Vector {}
  if @bond is not :holding { return Vector {} }
  stretch = gap_between(people[who], people[partner]) - slack_gap
  (people[partner].position() - people[who].position()).with_length(stretch * arm_stiffness)
}

pub fn Pair.tick(edit self, people: [Person], wings: Wings) -> Change? {
  (first, second) = (people[@first], people[@second])
  match @bond {
    :holding => {
      if can_reach(first, second, breaking_gap, wings) { return none }

      // If both went round looking, they could chase each other forever. So it falls to the one
      // who's further into the door.
      is_first_deeper = first.spot.distance < second.spot.distance
      @bond = :parted(if is_first_deeper { @first } else { @second }, 0.0)
      :lost_grip
    }
    :parted(_, seconds)
        if seconds > seconds_of_shock and can_reach(first, second, joining_gap, wings) => {
      @bond = :holding
      :reunited
    }
    :parted(seeker, seconds) => {
      @bond = :parted(seeker, seconds + tick_seconds)
      none
    }
  }
}

pub fn gap_between(a: Person, b: Person) -> F64 {
  a.position().distance_to(b.position()) - a.body.radius - b.body.radius
}

fn can_reach(a: Person, b: Person, longest_gap: F64, wings: Wings) -> Bool {
  gap_between(a, b) < longest_gap and not touch.is_blocked(a.position(), b.position(), wings)
}

// A rider stays aboard until it's clear where the lost one gets off.
pub fn search_goal(seeker: Person, lost: Person, usual: Goal) -> Goal {
  side = match (lost.place, seeker.place) {
    (:floor(theirs), _) => some(theirs)
    (:door(_), :door(_)) => none
    (:door(_), :floor(_)) => usual.side
  }

  Goal { side, target: lost.position() }
}

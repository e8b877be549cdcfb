// Who holds hands with whom, and who is looking for whom.
part of world

// The companions whose hands someone is holding.
pub fn World.held_by(self, who: Int) -> List<Int> {
  @pairs.filter_map(two => if two.bond is :holding { two.partner_of(who) } else { none })
}

// The companion whom someone is looking for.
pub fn World.sought_by(self, who: Int) -> Int? {
  for companions in @pairs {
    if companions.sought_by(who, @people) is some(lost) { return lost }
  }

  none
}

// The companion whom someone goes along with, if a chain of hands links them to the collar.
// Companions have consecutive numbers, as pair.pairs_among claims, so a whole chain has one link
// for each number from `low` up to `high`, and the leader is the next number toward the collar.
fn World.leader_of(self, who: Int) -> Int? {
  held = (try @tug).who
  (low, high) = (min(who, held), max(who, held))
  links = @pairs.count(two => two.bond is :holding and low <= two.first < high)
  if who == held or links < high - low { return none }
  if who < held { who + 1 } else { who - 1 }
}

fn World.update_hands(edit self) {
  claim @floor == old @floor and @tally.bowled_over == old @tally.bowled_over

  wings = Wings.of(@floor.door)
  for n in 0..@pairs.size { @update_pair(n, wings) }
}

// A grip breaks at once, but it takes time to join hands again.
fn World.strain_grips_of(edit self, who: Int) {
  claim @floor == old @floor and identical(@people, old @people)
  claim identical(@tally, Tally { ..old @tally, lost_grips: @tally.lost_grips })

  wings = Wings.of(@floor.door)
  for n in 0..@pairs.size {
    if @pairs[n].bond is :holding and @pairs[n].partner_of(who) is not none {
      @update_pair(n, wings)
    }
  }
}

fn World.update_pair(edit self, n: Int, wings: Wings) {
  claim @floor == old @floor and @tally.bowled_over == old @tally.bowled_over
  claim if old @pairs[n].bond is :holding {
    identical(@people, old @people)
      and identical(@tally, Tally { ..old @tally, lost_grips: @tally.lost_grips })
  }

  change = @pairs[n].tick(@people, wings) else return
  (first, second) = (@pairs[n].first, @pairs[n].second)
  match change {
    :lost_grip => {
      @tally.lost_grips += 1
      @chatter.say(first, :lost(@people[second].profile.name), @people)
    }
    :reunited => {
      @tally.reunions += 1
      for who in [first, second] { @people[who].seconds_of_joy = 1.6 }
      @chatter.say(second, :found(@people[first].profile.name), @people)
    }
  }
}

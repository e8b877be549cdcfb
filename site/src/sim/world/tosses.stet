// A toss, from its start to its end, and whom it bowls over.
part of world

// Returns false if they're riding or held.
pub fn World.toss_toward_axle(edit self, who: Int) -> Bool {
  claim @has_same_door_and_spots_as(old self)
  claim if result { @is_tumbling(who) } else { identical(self, old self) }

  if @people[who].spot.is_in_drum() or @is_tugged(who) { return false }
  @end_toss(who)
  @start_toss(who, @people[who].position().with_length(-toss.throw_by_key))
  true
}

// Someone who starts at a wall bounces at once, or their first step into it would stop them dead.
fn World.start_toss(edit self, who: Int, velocity: Vector) {
  edit body = @people[who].body
  body.velocity = velocity
  body.velocity = toss.rebound(body, Wings.of(@floor.door))
  @tosses.push(Toss { who })
}

fn World.update_tosses(edit self) {
  claim @floor == old @floor
  claim @tosses.size <= old @tosses.size
  claim if old @tosses.is_empty() { @tally == old @tally }

  wings = Wings.of(@floor.door)
  for n in reverse 0..@tosses.size {
    who = @tosses[n].who
    @bowl_over(n, wings)
    @people[who].body.velocity = toss.rebound(@people[who].body, wings)
    if toss.is_over(@people[who]) { _ = @tosses.remove(n) }
  }
}

// Knocks aside everyone whom toss `n` is hitting for the first time.
fn World.bowl_over(edit self, n: Int, wings: Wings) {
  claim @floor == old @floor and @tosses.size == old @tosses.size

  who = @tosses[n].who
  for other in 0..@people.size {
    if other == who or @tosses[n].bowled.has(other) { continue }
    knock = toss.knock(@people[who].body, @people[other].body, wings) else continue
    @people[other].take_knock(knock)
    @tosses[n].bowled.push(other)
    @tally.bowled_over += 1
  }
}

fn World.end_toss(edit self, who: Int) { @tosses.retain(thrown => thrown.who != who) }

pub fn World.is_tumbling(self, who: Int) -> Bool { @tosses.any(thrown => thrown.who == who) }

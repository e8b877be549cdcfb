// A tug, from taking the collar to letting go of it.
part of world

pub fn World.take_collar(edit self, who: Int, pointer: Vector) {
  require 0 <= who < @people.size
  claim @has_same_door_and_spots_as(old self)
  claim @is_tugged(who) and not @is_tumbling(who)

  @tug = Tug { who, pointer }
  @end_toss(who)
}

pub fn World.pull_collar_to(edit self, pointer: Vector) {
  claim @has_same_door_and_spots_as(old self)
  claim (@tug is none) == (old @tug is none)

  if edit @tug is some(held) { held.pointer = pointer }
}

fn World.update_tug(edit self) {
  held = @tug else return
  if held.is_refused_by(@people[held.who], @floor.door) { @chatter.protest(held.who, @people) }
  @tug = held.after_tick(@people[held.who])
}

// An interruption drops the collar, and only a release can be a toss.
pub fn World.drop_collar(edit self) {
  claim @has_same_door_and_spots_as(old self)
  claim @tug is none and identical(@tosses, old @tosses)

  @tug = none
}

pub fn World.release_collar(edit self) {
  claim @has_same_door_and_spots_as(old self)
  claim @tug is none

  held = @tug.take() else return
  person = @people[held.who]
  if not person.spot.is_in_drum() and person.body.velocity.length() >= toss.least_throw {
    @start_toss(held.who, person.body.velocity)
  }
}

pub fn World.tug_on(self, who: Int) -> Tug? {
  if @tug is some(held) and held.who == who { held } else { none }
}

pub fn World.is_tugged(self, who: Int) -> Bool { @tug_on(who) is not none }

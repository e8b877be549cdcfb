// What people say. Only a few speak at once, and not side by side, so that it can all be read.
import random { Rng }
import ../rules/plan { Side }
import ./cast
import ./person { Person }
import ./space { tick_seconds }

const most_remarks = 3
const seconds_shown = 2.4

// Nobody starts to speak within earshot of a speaker, and at close range two bubbles would overlap.
const earshot = 210.0
const close_range = 110.0

pub type Topic =
  | lost(name: Text)
  | found(name: Text)
  | extra_lap
  | too_fast
  | dizzy
  | squashed
  | stuck
  | balking
  | lead_on(Side)

pub data Remark { key who: Int, words: Text, seconds: F64 = 0.0 }

pub type Chatter { pub readonly remarks: List<Remark> = [], rng: Rng }

fn lines_about(topic: Topic) -> List<Text> {
  match topic {
    :lost(name) => ["{name}!", "{name}, come back!", "Where's {name}?", "Hold on, {name}!"]
    :found(name) => ["There you are!", "Oh, {name}!", "Never let go again.", "It's been ages!"]
    :extra_lap => [
      "Round again, then.",
      "That was my stop.",
      "I've seen this bit.",
      "One more lap.",
    ]
    :too_fast => ["After you.", "No, thank you.", "I'll get the next one.", "Is there a side door?"]
    :dizzy => ["Wheee!", "My hat!", "Is this on the itinerary?", "Five stars!", "I regret lunch."]
    :squashed => [
      "Oof.",
      "That's my foot.",
      "Cozy, isn't it?",
      "Breathe in!",
      "Whose elbow is this?",
    ]
    :stuck => ["Is it push or pull?", "We live here now.", "Hello? Reception?", "Push harder!"]
    :balking => ["I won't fit!", "Not in there!", "Too narrow! Let go!", "You can't make me!"]
    :lead_on(:inside) => ["This way, everyone!", "Follow the flag!", "In we go. Stay together!"]
    :lead_on(:outside) => ["Oh. Wrong hotel!", "We forgot the luggage!", "Back to the coach!"]
  }
}

pub fn Chatter.new(seed: Int) -> Chatter { Chatter { rng: random.new(seed) } }

// The guide talks over everyone else, and a reunion cuts short any calling out nearby.
pub fn Chatter.say(edit self, who: Int, topic: Topic, people: [Person]) {
  if topic is :lead_on(_) { @remarks.clear() }
  if topic is :found(_) {
    @remarks.retain(
      remark => remark.who == cast.guide
        or not are_within(close_range, people[remark.who], people[who])
    )
  }

  is_drowned_out = @remarks.size >= most_remarks
    or @remarks.any(remark => are_within(earshot, people[remark.who], people[who]))

  if is_drowned_out { return }
  lines = lines_about(topic)
  @remarks.push(Remark { who, words: lines[@rng.below(lines.size)] })
}

// Someone who balks is always heard, whoever else was speaking.
pub fn Chatter.protest(edit self, who: Int, people: [Person]) {
  if @remarks.any(remark => remark.who == who and lines_about(:balking).has(remark.words)) {
    return
  }

  @remarks.retain(remark => not are_within(earshot, people[remark.who], people[who]))
  if @remarks.size >= most_remarks { _ = @remarks.remove(0) }
  @say(who, :balking, people)
}

fn are_within(range: F64, a: Person, b: Person) -> Bool {
  a.position().distance_to(b.position()) < range
}

// About twice a second, someone gets the chance to complain.
pub fn Chatter.tick(edit self, people: [Person], rpm: F64, guide_side: Side) {
  for edit remark in @remarks { remark.seconds += tick_seconds }
  @remarks.retain(remark => remark.seconds < seconds_shown)
  @drop_overlaps(people)
  if not @rng.chance(2.0 * tick_seconds) { return }

  who = @rng.below(people.size)
  if who != cast.guide and complaint(people[who], rpm, guide_side) is some(topic) {
    @say(who, topic, people)
  }
}

// Of two speakers who are thrown together, the later one carries on.
fn Chatter.drop_overlaps(edit self, people: [Person]) {
  for n in reverse 0..@remarks.size {
    speaker = people[@remarks[n].who]
    if @remarks[n + 1..].any(later => are_within(close_range, speaker, people[later.who])) {
      _ = @remarks.remove(n)
    }
  }
}

fn complaint(person: Person, rpm: F64, guide_side: Side) -> Topic? {
  if person.is_dizzy() { return :dizzy }
  if person.spot.is_in_drum() and rpm == 0.0 and person.body.torque_on_door() != 0.0 {
    return :stuck
  }

  if person.place == :floor(guide_side.opposite()) and rpm > 18.0 { return :too_fast }
  if person.body.squash() > 0.7 { :squashed } else { none }
}

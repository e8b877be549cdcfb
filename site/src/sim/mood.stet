// How someone feels, which shows on their face.
import ./world { World }

pub type Mood = calm | worried | delighted | squashed | dizzy | startled

pub fn mood_of(scene: World, who: Int) -> Mood {
  person = scene.people[who]
  if scene.is_handled(who) { return :startled }
  if person.is_dizzy() { return :dizzy }
  if person.body.squash() > 0.95 { return :squashed }
  if scene.sought_by(who) is not none { return :worried }
  if person.seconds_of_joy > 0.0 { :delighted } else { :calm }
}

// Says what someone is up to.
import ./cast
import ./world { World }

pub fn story_of(scene: World, who: Int) -> Text {
  if scene.is_hanging_on(who) {
    return if scene.is_tugged(who) { "Being dragged, but hanging on." } else { "Hanging on tight." }
  }

  if scene.is_tugged(who) { return "Being dragged{company(scene, who)}." }
  if scene.is_tumbling(who) { return "Tumbling along." }

  is_riding = scene.people[who].spot.is_in_drum()
  if scene.sought_by(who) is some(lost) {
    name = scene.people[lost].profile.name
    return if is_riding { "Riding round to find {name}." } else { "Looking for {name}." }
  }

  "{errand(scene, who)}{company(scene, who)}."
}

fn company(scene: World, who: Int) -> Text {
  held = scene.held_by(who).map(other => scene.people[other].profile.name)
  if held.is_empty() { "" } else { ", holding on to " + held.join(" and ") }
}

fn errand(scene: World, who: Int) -> Text {
  side = scene.goal_of(who).side
  has_arrived = scene.people[who].place is :floor(here) and side == here
  if has_arrived {
    return if who == cast.guide { "Gathering the group" } else { "Keeping near the guide" }
  }

  if side == :inside { "Making for the lobby" } else { "Making for the street" }
}

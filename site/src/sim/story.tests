import ../helpers/playing { run_until }

test "the story follows the guide, and a child who starts between two parents" {
  var scene = World(21, 1)
  names = scene.people.map(person => person.profile.name)
  expect story_of(scene, 0) == "Making for the lobby."
  expect story_of(scene, 4) == "Keeping near the guide, holding on to {names[3]} and {names[5]}."

  expect run_until(edit scene, 20, now => now.people[0].place == :floor(:inside))
  expect story_of(scene, 0) == "Gathering the group."
  scene.send_guide_across()
  expect story_of(scene, 0) == "Making for the street."

  expect run_until(
    edit scene,
    300,
    now => now.sought_by(3) is not none and now.people[3].spot.is_in_drum(),
  )
  expect story_of(scene, 3) == "Riding round to find {names[4]}."
}

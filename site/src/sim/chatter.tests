import ./space { Vector }

fn people_at(xs: [F64]) -> List<Person> {
  var rng = random.new(1)
  profile = cast.make_group(1, edit rng)[0]
  xs.map(x => Person(profile, Vector { x, y: 250.0 }))
}

test "neighbors don't talk over each other, and only three speak at once, but the guide cuts in" {
  people = people_at([-500.0, -450.0, -200.0, 100.0, 400.0])
  var chatter = Chatter(1)
  for who in 0..5 { chatter.say(who, :lost("Ada"), people) }
  expect chatter.remarks.map(remark => remark.who) == [0, 2, 3]
  expect chatter.remarks.all(remark => remark.words.contains("Ada"))

  chatter.say(cast.guide, :lead_on(:outside), people)
  expect chatter.remarks.size == 1 and lines_about(:lead_on(:outside)).has(chatter.remarks[0].words)
}

test "a remark ends early if its speaker is found, or bumps into a later speaker" {
  (apart, together) = (people_at([-500.0, 100.0, 400.0]), people_at([-500.0, 340.0, 400.0]))
  var chatter = Chatter(1)
  chatter.say(1, :lost("Ada"), apart)
  chatter.say(2, :dizzy, apart)
  chatter.tick(together, 0.0, :inside)
  expect chatter.remarks.map(remark => remark.who) == [2]
  chatter.say(1, :found("Ada"), together)
  expect chatter.remarks.map(remark => remark.who) == [1]
}

test "a protest is heard over neighbors, three other speakers and the protester's own remark" {
  people = people_at([-500.0, -200.0, 100.0, 400.0, 150.0])
  var chatter = Chatter(1)
  for who in 0..3 { chatter.say(who, :dizzy, people) }
  (who, speakers) = each((3, [1, 2, 3]), (4, [0, 1, 4]), (1, [0, 2, 1]))
  chatter.protest(who, people)
  expect chatter.remarks.map(remark => remark.who) == speakers
  expect lines_about(:balking).has(chatter.remarks[2].words)

  // It isn't started again until it's over.
  chatter.tick(people, 0.0, :inside)
  chatter.protest(who, people)
  expect chatter.remarks[2].seconds > 0.0
}

test "remarks fade, and people who are comfortable have nothing to add" {
  people = people_at([300.0, 400.0])
  var chatter = Chatter(1)
  chatter.say(1, :extra_lap, people)
  for _ in 0..1200 { chatter.tick(people, 60.0, :inside) }
  expect chatter.remarks.is_empty()
}

test "a group of any size starts outside, with different names and room to breathe" {
  size = each(1..=36)
  var world = World(size, size)
  world.tick()
  expect world.floor.headcount().outside == size and world.people.size == size
  expect Set.of(world.people.map(person => person.profile.name)).size == size
  expect world.people.all(person => person.body.squash() < 0.01)
}

test "the card shows the very sums that each kind of animal acts on" {
  var world = World.opening(), resting = [0; 3], feeding = [0; 3]
  for _ in 0..6 {
    world.advance(10)
    for id, animal in world.ledger.animals {
      (kind, at) = (animal.kind, world.population.bodies[id].at)
      shown = Specimen.of(world, id).weighing else continue
      if animal.activity == :resting {
        expect shown.amount == world.plume.smell(kind.layer, at)
        expect shown.limit == kinds.threshold(kind, animal.caution, animal.reserve)
        if shown.amount > 0 { resting[Int(kind)] += 1 }
      } else if animal.activity is :feeding(whale) {
        crowd = world.ledger.animals.count(other => other.is_diner(kind, whale))
        expect shown.amount == kinds.share(kind, world.ledger.whales[whale].open(kind.layer), crowd)
        expect shown.limit == kind.feeding_cost
        feeding[Int(kind)] += 1
      }
    }
  }

  expect resting.all(count => count > 0) and feeding.all(count => count > 0)
}

test "a pointer on the tail of a swimming hagfish finds that hagfish" {
  world = World.opening()
  id = world.ledger.animals.find_where(animal => animal.activity == :leaving)
    else panic("none left")
  expect world.ledger.animals[id].kind == :hagfish
  expect nearest(world, world.population.spines[id].joints[14], 0.5) == id
}

// A hagfish is drawn along its spine, and the others are specks.
fn points_of(world: World, id: AnimalId) -> List<Vec2> {
  if world.ledger.animals[id].kind != :hagfish { return [world.population.bodies[id].at] }
  copy world.population.spines[id].joints[..]
}

test "a pointer on any part of any animal finds one that's drawn there" {
  set_time_limit(120s)
  var world = World.opening()
  world.advance(each(F32(20), 50))
  for id, animal in world.ledger.animals {
    if animal.activity == :gone { continue }
    for point in points_of(world, id) {
      found = nearest(world, point, 0.1) else panic("nothing was found")
      expect points_of(world, found).any(part => (part - point).length() < 0.4)
    }
  }
}

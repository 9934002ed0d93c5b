import shading { vec2 }
import ../sea/plain

fn distance(id: AnimalId, world: World, place: Vec2) -> F32 {
  (world.population.bodies[id].at - place).length()
}

test "with nobody on a trip, the nearest living animal is picked, and never a vacant place" {
  world = World.new(1)
  place = each(vec2(0, 0), plain.center)
  picked = pick(world, place) else panic("nobody was picked")
  expect world.ledger.animals[picked].activity == :resting
  for id, animal in world.ledger.animals {
    expect animal.reserve == 0 or distance(id, world, place) >= distance(picked, world, place)
  }
}

test "a searcher on a trip is picked before a diner, a leaver or a newborn that's nearer" {
  var world = World.opening(), passed_over = 0
  world.advance(40)
  while not world.ledger.animals.any(
    animal => animal.activity == :searching and animal.trip is none
  ) {
    world.advance(0.1)
  }

  for start, other in world.ledger.animals {
    if other.activity is :resting | :gone or (start % 10 != 0 and other.trip is not none) {
      continue
    }

    place = world.population.bodies[start].at
    picked = pick(world, place) else panic("nobody was picked")
    expect world.ledger.animals[picked].activity == :searching
    expect world.ledger.animals[picked].trip is some(trip) and trip.verdict is none
    for id, animal in world.ledger.animals {
      if animal.activity == :searching and animal.trip is not none {
        expect distance(id, world, place) >= distance(picked, world, place)
      }
    }

    if other.activity == :searching and other.trip is none { passed_over += 1 }
  }

  expect passed_over > 0
}

test "one that's first followed halfway has its whole account, and its mark where it had lain" {
  var world = World.opening()
  before = copy world
  world.advance(12)
  id = world.ledger.animals.find_where(animal => animal.trip is some(trip) and trip.beats > 30)
    else panic("nobody has set out")
  var quarry = Quarry.of(world, id)
  start = world.population.bodies[id].at
  trip = quarry.seen.animal.trip else panic("it's on a trip")
  expect trip.set_out_with == before.ledger.animals[id].reserve - (120 - trip.beats) * 70
  expect quarry.origin == before.population.bodies[id].at and quarry.origin != start

  world.advance(0.5)
  quarry.keep_up(world)
  expect quarry.path == [start, world.population.bodies[id].at]
}

test "the mark and the path are those of the latest trip, and stand still between trips" {
  set_time_limit(5m)
  var world = World.opening(), later_trips = 0
  var quarries = List.filled_by(86, id => Quarry.of(world, id))
  expect quarries.all(quarry => quarry.origin is none and quarry.path.is_empty())
  for beat in 0..2000 {
    if beat == 900 { expect world.lower(:minke, vec2(20, 75)) }
    world.advance(0.1)
    for edit quarry in quarries {
      was = copy quarry
      quarry.keep_up(world)
      (animal, at) = (quarry.seen.animal, quarry.seen.at)
      if was.seen.animal.activity == :resting and animal.activity == :searching {
        expect quarry.origin == at and quarry.path.all(point => point == at)
        if was.origin is not none { later_trips += 1 }
      } else if was.seen.animal.is_on_trip() {
        expect quarry.origin == was.origin and quarry.path.first() == was.origin
        expect quarry.path.last() == at
        expect (quarry.path[quarry.path.size - 2] - at).length() < 1.5
      } else if animal.trip == was.seen.animal.trip {
        expect quarry.origin == was.origin and quarry.path == was.path
      }
    }
  }

  expect later_trips > 5
}

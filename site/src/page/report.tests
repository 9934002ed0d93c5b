import shading { vec2 }

test "the story follows a whale through each of its stages" {
  set_time_limit(120s)
  var world = World.new(1), told = List<Text>()
  expect story(world) == "Nothing has fallen for a long time. Everyone waits."
  expect world.lower(:humpback, vec2(55, 50))
  for _ in 0..1500 {
    if not told.has(story(world)) { told.push(story(world)) }
    world.advance(0.1)
  }

  expect told == [
    "A humpback whale is coming down.",
    "The humpback whale is waiting for hagfish. Turn the current toward some.",
    "Hagfish are opening the humpback whale's hide.",
    "Amphipods are cleaning the flesh from the humpback whale.",
    "Bone worms are making a red garden of the humpback whale.",
  ]
}

test "the balances add up to all that has come in, and the census to all who are alive" {
  var world = World.opening()
  world.advance(40)
  report = Report.of(world)
  expect report.balances.all(balance => balance.energy > 0)
  expect report.balances.sum(balance => balance.energy) == report.lowered + report.brought
  expect report.census.sum(row => row.resting + row.swimming + row.feeding)
    == world.ledger.animals.count(animal => animal.reserve > 0)
}

test "each kind's row of the census agrees with a count by hand" {
  set_time_limit(120s)
  var world = World.opening(), starved = [0; 3]
  for _ in 0..2000 {
    before = copy world.ledger.animals
    world.advance(0.1)
    for id, animal in world.ledger.animals {
      if before[id].reserve > 0 and animal.reserve == 0 { starved[Int(animal.kind)] += 1 }
    }
  }

  var rows = Kind.all.map(kind => Census {
    kind,
    resting: 0,
    swimming: 0,
    feeding: 0,
    starved: starved[Int(kind)],
  })

  for animal in world.ledger.animals {
    edit row = rows[Int(animal.kind)]
    match animal.activity {
      :resting => row.resting += 1
      :searching | :leaving => row.swimming += 1
      :feeding(_) => row.feeding += 1
      :gone => {}
    }
  }

  expect Report.of(world).census == rows
  expect starved.all(count => count > 0)
}

test "the story tells of the last whale taken back, unless another is being looked at" {
  var world = World.opening()
  expect world.lower(:minke, vec2(100, 20), is_viewers: true)
  expect world.lower(:blue, vec2(40, 80), is_viewers: true)
  expect world.take_back() and story(world) == "The blue whale is going back up."
  expect story(world, :whale(world.falls[2].id)) == "A minke whale is coming down."
  expect world.take_back() and story(world) == "The minke whale is going back up."

  expect world.lower(:humpback, vec2(130, 80), is_viewers: true)
  expect story(world) == "The minke whale is going back up."
  expect world.take_back() and story(world) == "The humpback whale is going back up."
  world.advance(2)
  expect story(world) == "A humpback whale is coming down."
}

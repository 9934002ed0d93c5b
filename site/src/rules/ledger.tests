test "a whale's energy starts in its tissues, and what rots is tallied as spent" {
  var ledger = Ledger.new([])
  ledger.lower(2, 10)
  expect (ledger.lowered, ledger.in_tissues()) == (8_160_000, 8_160_000)

  ledger.rot(2, 0, :hide, 400)
  ledger.rot(2, 0, :flesh, 400)
  expect (ledger.in_tissues(), ledger.spent) == (8_159_600, 400)
}

test "swimming costs more than waiting, and can cost everything" {
  var ledger = Ledger.new([:hagfish, :hagfish])
  for id in 0..2 { ledger.admit(id, 100, 9_000) }
  ledger.rest(0)
  for _ in 0..10 {
    for id in 0..2 { ledger.burn(id) }
  }

  expect ledger.animals.map(animal => animal.activity) == [:resting, :gone]
  expect (ledger.brought, ledger.in_animals(), ledger.spent) == (18_000, 8_300, 9_700)
}

// A small whale in place 0, and a half-fed animal of each of these kinds that has swum up to it.
fn table_for(diners: [Kind]) -> Ledger {
  var ledger = Ledger.new(diners)
  ledger.lower(0, 10)
  for id, kind in diners {
    ledger.admit(id, 100, kind.capacity / 2)
    ledger.arrive(id, 0)
  }

  ledger
}

test "only hagfish find anything to eat on a fresh whale" {
  ledger = table_for(Kind.all)
  expect ledger.animals.map(animal => animal.activity) == [:feeding(0), :leaving, :leaving]
}

test "a bite moves a mouthful from the whale to the diner" {
  var ledger = table_for([:hagfish])
  ledger.bite(0, 5)
  expect ledger.animals[0].reserve == 302_800
  expect ledger.whales[0].patches[5].hide == 67_200
}

test "an amphipod eats where the hide is open, and gets nothing where it isn't" {
  var ledger = Ledger.new([:amphipod])
  ledger.lower(0, 10)
  ledger.rot(0, 4, :hide, 70_000)
  ledger.admit(0, 100, 1_000)
  ledger.arrive(0, 0)
  ledger.bite(0, 5)
  expect ledger.animals[0].reserve == 1_000
  ledger.bite(0, 4)
  expect ledger.animals[0].reserve == 1_380
}

test "a crowded table turns latecomers away, and thins as the food runs out" {
  // There's 1,680,000 of hide, and each hagfish needs 501 × 40 of it to be worth staying for.
  var ledger = table_for(List.filled(100, Kind.hagfish))
  expect ledger.crowd(:hagfish, 0) == 83

  for patch in 0..12 { ledger.rot(0, patch, :hide, 70_000) }
  for id in 0..100 { ledger.reconsider(id) }
  expect ledger.crowd(:hagfish, 0) == 41
  expect ledger.animals.count(animal => animal.activity == :leaving) == 59
}

test "a full parent's dowry goes to its young, or is spent if there's no place for one" {
  var ledger = Ledger.new([:worm, :worm, :worm])
  for id in 0..2 { ledger.admit(id, 100, 6_000) }
  ledger.spawn(0, 2, 90)
  ledger.spawn(1, none, 90)
  expect ledger.animals.map(animal => animal.reserve) == [4_000, 4_000, 2_000]
  expect ledger.spent == 2_000
}

test "a whole whale that's taken back leaves the books as they were before it" {
  var ledger = table_for([:hagfish])
  before = copy ledger
  ledger.lower(3, 180)
  ledger.take_back(3)
  expect ledger == before
}

test "only what's left of a whale is taken back, and its diner leaves with what it ate" {
  var ledger = table_for([:hagfish])
  ledger.bite(0, 5)
  ledger.rot(0, 0, :hide, 400)
  ledger.take_back(0)
  expect (ledger.lowered, ledger.in_tissues(), ledger.spent) == (3_200, 0, 400)

  ledger.reconsider(0)
  expect ledger.animals[0].activity == :leaving and ledger.animals[0].reserve == 302_800
}

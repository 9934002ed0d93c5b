test "a whale's energy starts in its tissues, and what rots is tallied as spent" {
  var ledger = Ledger.new([])
  ledger.lower(2, 10)
  expect (ledger.lowered, ledger.in_tissues()) == (8_160_000, 8_160_000)

  ledger.rot(2, 0, :hide, 400)
  ledger.rot(2, 0, :flesh, 400)
  expect (ledger.in_tissues(), ledger.spent) == (8_159_600, 400)
}

test "swimming costs more than waiting, and can cost everything" {
  var ledger = Ledger.new([:hagfish, :hagfish])
  for id in 0..2 { ledger.admit(id, 100, 9_000) }
  ledger.rest(0)
  for _ in 0..10 {
    for id in 0..2 { ledger.burn(id) }
  }

  expect ledger.animals.map(animal => animal.activity) == [:resting, :gone]
  expect (ledger.brought, ledger.in_animals(), ledger.spent) == (18_000, 8_300, 9_700)
}

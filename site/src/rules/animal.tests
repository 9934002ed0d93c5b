fn resting_hagfish(reserve: Reserve) -> Animal {
  var animal = Animal.unborn(:hagfish)
  animal.begin(100, reserve)
  animal.rest()
  animal
}

test "a smell that only equals the threshold isn't enough" {
  var animal = resting_hagfish(300_000)
  animal.sniff(290)
  expect animal.activity == :resting
  animal.sniff(291)
  expect animal.activity == :searching
}

test "an animal that ignored a smell follows it once it's hungrier" {
  var animal = resting_hagfish(300_000)
  animal.sniff(150)
  expect animal.activity == :resting
  _ = animal.spend(150_000)
  animal.sniff(150)
  expect animal.activity == :searching
}

test "an animal starves when it has spent its last" {
  var animal = resting_hagfish(100)
  expect animal.spend(70) == 70 and animal.activity == :resting
  expect animal.spend(70) == 30 and animal.activity == :gone
}

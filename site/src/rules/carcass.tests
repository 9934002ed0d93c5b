test "each layer opens only when the last of the one above it has gone" {
  var whale = Carcass.new(1)
  expect whale.remove(3, :flesh, 500) == 0
  expect whale.remove(3, :hide, 6_999) == 6_999
  expect whale.remove(3, :flesh, 500) == 0

  expect whale.remove(3, :hide, 500) == 1
  expect whale.remove(3, :bone, 500) == 0
  expect whale.remove(3, :flesh, 99_999) == 18_000
  expect whale.remove(3, :bone, 500) == 500
}

test "a hole in one patch opens nothing in the others" {
  var whale = Carcass.new(2)
  _ = whale.remove(0, :hide, 14_000)
  expect whale.remove(1, :flesh, 500) == 0
  expect Layer.all.map(layer => whale.open(layer)) == [23 * 14_000, 36_000, 0]
  expect whale.left(:flesh) == 24 * 36_000
}

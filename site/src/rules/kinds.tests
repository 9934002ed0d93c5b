test "the threshold rises steeply as an animal fills up, and with its caution" {
  expect [0, 300_000, 600_000].map(reserve => threshold(:hagfish, 100, reserve)) == [40, 290, 1040]
  expect threshold(:worm, 50, 3_000) == 145 and threshold(:worm, 150, 3_000) == 435
}

test "a share is a mouthful until the table is crowded or nearly bare" {
  expect share(:hagfish, 16_000_000, 10) == 2_800
  expect share(:hagfish, 16_000_000, 400) == 1_000
  expect share(:hagfish, 40_000, 10) == 100
  expect share(:hagfish, 0, 1) == 0
}

test "for every kind, waiting is cheapest, and a full mouth repays staying" {
  for kind in Kind.all {
    expect 0 < kind.resting_cost < min(kind.swimming_cost, kind.feeding_cost)
    expect kind.feeding_cost < kind.mouthful
  }
}

test "hagfish eat hide, amphipods eat flesh, and worms eat bone" {
  expect [Kind.hagfish.layer, Kind.amphipod.layer, Kind.worm.layer] == [:hide, :flesh, :bone]
}

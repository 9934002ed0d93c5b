import shading { direction, random }

test "the chart gives the distance to the nearest disc or edge, as far as its horizon" (seed: u16) {
  discs = List.filled_by(20, k => {
    first = Int(seed) * 60 + k * 3
    Disc { at: vec2(random(first), random(first + 1)) * plain.size, radius: random(first + 2) * 5 }
  })

  chart = Room.among(discs, 7)
  for k in 0..400 {
    place = plain.keep_inside(discs[k % 20].at + direction(F32(k)) * (F32(k) * 0.03), 0)
    to_edges = [place.x, place.y, 160 - place.x, 100 - place.y]
    truth = (discs.map(disc => (place - disc.at).length() - disc.radius) + to_edges).min() else 0
    expect (min(chart.around(place), 7) - min(truth, 7)).abs() <= error
  }
}

test "there's no room off the plain" {
  chart = Room.among([], 7)
  expect [vec2(-3, 50), vec2(163, 50), vec2(80, -3), vec2(80, 103)].all(
    place => chart.around(place) == -3
  )
}

import shading { vec2 }

// The track of one animal that goes east for 10 meters.
fn track_of(kind: Kind, is_resting: Bool) -> List<Mark> {
  var animal = Animal.unborn(kind)
  animal.begin(100, 100)
  if is_resting { animal.rest() }
  var tracks = Tracks.new([Body { at: vec2(0, 5) }])
  for x in 1..=10 {
    tracks.record([animal], [Body { at: vec2(F32(x), 5), age: 9 }], 0)
  }

  tracks.since(0)
}

test "a swimming hagfish leaves an unbroken track, and a larva leaves none" {
  expect track_of(:hagfish, false).map(mark => (mark.from.x, mark.to.x)) == [(0, 3), (3, 6), (6, 9)]
  expect track_of(:hagfish, true).is_empty() and track_of(:worm, false).is_empty()
}

test "a full ring drops its oldest marks, and shortens the life of the rest" {
  var tracks = Tracks.new([])
  for k in 0..most_marks + 3 {
    tracks.add(Mark { from: Vec2.zero(), to: Vec2.zero(), time: F32(k), kind: :hagfish })
  }

  expect tracks.since(0).size == most_marks and tracks.since(0)[0].time == 3
  expect tracks.since(most_marks + 1).map(mark => mark.time) == [16_385, 16_386]
  expect tracks.lifetime(103) == 100
}

test "the current swings round the shorter way, and takes a moment to" {
  var current = Current.toward(3.0)
  current.turn_to(-2.5)
  current.step(0.1)
  expect current.heading.is_near(3.12, 0.001)
  for _ in 0..10 { current.step(0.1) }
  expect (current.mean() - direction(-2.5) * 4.5).length() < 0.01
}

test "no eddy is strong enough to run against the current" (x: u8, y: u8, time: u16, heading: u8) {
  current = Current { ..Current.toward(F32(heading)), time: F32(time) }
  expect current.at(vec2(F32(x), F32(y))).dot(direction(F32(heading))) > 1.5
}

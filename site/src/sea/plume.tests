// Leaks the smell of flesh from the middle of the plain for 20 seconds.
fn leak(edit plume: Plume, heading: F32) {
  var current = Current.toward(heading)
  for _ in 0..200 {
    current.step(0.1)
    plume.release(vec2(80, 50), vec3(0, 1000, 0))
    plume.drift(current, 0.1)
  }
}

// The strongest smell on a line from north to south.
fn strongest(plume: Plume, layer: Layer, x: F32) -> Int {
  List.filled_by(100, y => plume.smell(layer, vec2(x, F32(y)))).max() else 0
}

test "a smell goes downstream, weakens as it goes, and stays its own kind" {
  var plume = Plume()
  leak(edit plume, 0.0)
  expect strongest(plume, :flesh, 90.0) > strongest(plume, :flesh, 130.0) > 100
  expect strongest(plume, :flesh, 70.0) == 0
  expect strongest(plume, :hide, 90.0) == 0 and strongest(plume, :bone, 90.0) == 0
}

test "turning the current takes the smell the other way" {
  var plume = Plume()
  leak(edit plume, 0.0)
  leak(edit plume, 3.14)
  expect strongest(plume, :flesh, 40.0) > 100 and strongest(plume, :flesh, 130.0) < 5
}

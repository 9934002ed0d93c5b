fn in_window(width: F32, height: F32) -> Camera {
  var camera = Camera()
  camera.resize(vec2(width, height))
  camera
}

fn is_near(a: Vec2, b: Vec2) -> Bool { (a - b).length() < 0.01 }

test "the plain covers a window of any shape, without being stretched" {
  expect is_near(in_window(1600, 500).shown().size, vec2(160, 50))
  expect is_near(in_window(400, 800).shown().size, vec2(50, 100))
  expect is_near(in_window(400, 800).place_under(vec2(0, 400)), vec2(55, 50))
}

test "zooming keeps the place that's under the pointer" {
  var camera = in_window(1600, 1000)
  camera.drag(vec2(400, 300), vec2(400, 300), 3)
  expect is_near(camera.pixel_over(vec2(40, 30)), vec2(400, 300))
  expect is_near(camera.pixel_over(vec2(41, 30)), vec2(430, 300))
}

test "no gestures can lose the plain" (width: u16, height: u16, gestures: List<(i16, i16, u8)>) {
  var camera = in_window(F32(width), F32(height))
  for (dx, dy, percent) in gestures {
    camera.drag(Vec2.zero(), vec2(F32(dx), F32(dy)), F32(percent) / 100)
    middle = camera.place_under(camera.window / 2)
    expect is_near(plain.keep_inside(middle, 0), middle)
  }
}

import ./viewer { camera_in }

fn is_near(a: Vec2, b: Vec2) -> Bool { (a - b).length() < 0.01 }

test "the plain covers a window of any shape, without being stretched" {
  expect is_near(camera_in(1600, 500).shown().size, vec2(160, 50))
  expect is_near(camera_in(400, 800).shown().size, vec2(50, 100))
  expect is_near(camera_in(400, 800).place_under(vec2(0, 400)), vec2(55, 50))
}

test "zooming keeps the place that's under the pointer" {
  var camera = camera_in(1600, 1000)
  camera.drag(vec2(400, 300), vec2(400, 300), 3)
  expect is_near(camera.pixel_over(vec2(40, 30)), vec2(400, 300))
  expect is_near(camera.pixel_over(vec2(41, 30)), vec2(430, 300))
}

test "a look at a whale zooms in, but on a phone only slightly, until the viewer zooms further" {
  (width, height, after_look) = each((800, 500, Closeness.zoomed_in), (390, 844, Closeness.slight))
  var camera = camera_in(width, height)
  expect camera.closeness() == :wide
  camera.look_at(plain.center, 48)
  expect camera.closeness() == after_look and camera.is_filled_by(48)
  camera.zoom_by(1.6)
  expect camera.closeness() == :zoomed_in
  camera.pull_back()
  expect camera.closeness() == :wide and camera.is_filled_by(48) == (width == 390)
}

test "no gestures can lose the plain" (width: u16, height: u16, gestures: List<(i16, i16, u8)>) {
  var camera = camera_in(width, height)
  for (dx, dy, percent) in gestures {
    camera.drag(Vec2.zero(), vec2(F32(dx), F32(dy)), F32(percent) / 100)
    middle = camera.place_under(camera.window / 2)
    expect is_near(plain.keep_inside(middle, 0), middle)
  }
}

// The place is given in 255ths of the plain.
fn after_following(width: u8, height: u8, east: u8, south: u8) -> Camera {
  var camera = camera_in(320 + Int(width) * 8, 300 + Int(height) * 4)
  camera.close_in(plain.size * vec2(F32(east), F32(south)) / 255, 30)
  camera.glide(9)
  camera
}

test "a view that following left past the plain's edge stays there, and a nudge only nudges it" (
  width: u8,
  height: u8,
  east: u8,
  south: u8,
) {
  var camera = after_following(width, height, east, south)
  place = camera.place_under(camera.middle())
  camera.resize(camera.window)
  camera.zoom_by(each(F32(1), 1.6))
  camera.glide(9)
  expect is_near(camera.place_under(camera.middle()), place)

  camera.resize(camera.window + vec2(0, 1))
  camera.drag(camera.middle(), camera.middle() + vec2(3, -4), 1)
  expect (camera.pixel_over(place) - camera.middle()).length() < 7
}

test "a view past the plain's edge can't be dragged farther, and pulling back brings it in" {
  var camera = after_following(60, 50, 0, 0)
  camera.drag(Vec2.zero(), vec2(500, 500), 1)
  expect is_near(camera.place_under(camera.middle()), Vec2.zero())
  is_by_wheel = each(false, true)
  for _ in 0..50 {
    if is_by_wheel { camera.drag(Vec2.zero(), Vec2.zero(), 0.8) } else { camera.zoom_by(0.8) }
  }

  camera.glide(9)
  expect is_near(camera.shown().top_left, Vec2.zero()) and is_near(camera.shown().size, plain.size)
}

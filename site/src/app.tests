import test_tabs { BrowserTab, TestColor, css, open_blank_tab, open_tab, role, wait }

with test_tabs

// The window has the plain's shape, with four pixels to the meter.
fn open_sea() -> BrowserTab {
  tab = open_blank_tab()
  tab.add_gpu()
  tab.resize(640, 400)
  tab.set_frame_rate(10)
  tab.visit("/")
  wait(300ms)
  tab
}

// The color at a place on the plain.
fn color(tab: BrowserTab, x: F64, y: F64) -> TestColor {
  tab.color_at(css("canvas"), x * 4.0, y * 4.0)
}

fn click(tab: BrowserTab, x: F64, y: F64) {
  tab.point_at(css("canvas"), x * 4.0, y * 4.0)
  tab.pointer_down()
  tab.pointer_up()
}

// Only the last frames are drawn, since a GPU in software is slow.
fn skip(tab: BrowserTab, time: Duration) {
  tab.set_gpu_drawing(false)
  wait(time - 200ms)
  tab.set_gpu_drawing(true)
  wait(200ms)
}

// Skin is a slate blue, where the mud is always nearer to green.
fn is_skin(seen: TestColor) -> Bool { seen.b - seen.g > seen.g - seen.r > 0 and seen.b > 60 }

fn is_mud(seen: TestColor) -> Bool { seen.r < seen.g < seen.b and 25 < seen.b < 110 }

test "the floor is dark blue mud, and is drawn again after the GPU is lost" {
  set_time_limit(120s)
  tab = open_sea()
  expect is_mud(color(tab, 80.0, 90.0))

  tab.lose_gpu(missing_for: 3s)
  wait(2.5s)
  expect tab.texts(role(:alert)) == ["This page needs a browser that has WebGPU."]
  wait(2s)
  expect tab.count(role(:alert)) == 0 and is_mud(color(tab, 80.0, 90.0))
}

test "a browser without WebGPU is told so" {
  tab = open_tab("/")
  wait(100ms)
  expect tab.texts(role(:alert)) == ["This page needs a browser that has WebGPU."]
}

test "a click lowers a whale at that spot" {
  set_time_limit(120s)
  tab = open_sea()
  expect not is_skin(color(tab, 60.0, 60.0))
  click(tab, 60.0, 60.0)
  skip(tab, 6s)
  expect is_skin(color(tab, 60.0, 60.0)) and is_mud(color(tab, 130.0, 20.0))
}

// The average of a square of 3 by 3 samples, a meter or two apart, which evens out specks and
// wisps.
fn wash(tab: BrowserTab, x: F64, y: F64) -> TestColor {
  samples = List.filled_by(9, k => color(tab, x + F64(k % 3) * 1.5, y + F64(k / 3) * 1.5))
  TestColor {
    r: samples.sum(c => c.r) / 9,
    g: samples.sum(c => c.g) / 9,
    b: samples.sum(c => c.b) / 9,
  }
}

test "a whale's smell turns the water green downstream, and not upstream" {
  set_time_limit(120s)
  tab = open_sea()
  click(tab, 60.0, 50.0)
  skip(tab, 5s)
  (upstream, downstream) = (wash(tab, 20.0, 45.0), wash(tab, 95.0, 55.0))
  skip(tab, 12s)
  expect wash(tab, 95.0, 55.0).g > downstream.g + 12
  expect wash(tab, 20.0, 45.0).g < upstream.g + 4
}

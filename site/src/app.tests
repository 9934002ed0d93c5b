import test_tabs { BrowserTab, TestColor, css, open_blank_tab, open_tab, role, wait }

with test_tabs

// The window has the plain's shape, with four pixels to the meter.
fn open_sea() -> BrowserTab {
  tab = open_blank_tab()
  tab.add_gpu()
  tab.resize(640, 400)
  tab.set_frame_rate(10)
  tab.visit("/")
  wait(300ms)
  tab
}

// The color at a place on the plain.
fn color(tab: BrowserTab, x: F64, y: F64) -> TestColor {
  tab.color_at(css("canvas"), x * 4.0, y * 4.0)
}

fn is_mud(seen: TestColor) -> Bool { seen.r < seen.g < seen.b and 25 < seen.b < 110 }

test "the floor is dark blue mud, and is drawn again after the GPU is lost" {
  set_time_limit(120s)
  tab = open_sea()
  expect is_mud(color(tab, 80.0, 90.0))

  tab.lose_gpu(missing_for: 3s)
  wait(2.5s)
  expect tab.texts(role(:alert)) == ["This page needs a browser that has WebGPU."]
  wait(2s)
  expect tab.count(role(:alert)) == 0 and is_mud(color(tab, 80.0, 90.0))
}

test "a browser without WebGPU is told so" {
  tab = open_tab("/")
  wait(100ms)
  expect tab.texts(role(:alert)) == ["This page needs a browser that has WebGPU."]
}

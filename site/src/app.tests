import test_tabs { BrowserTab, TestColor, css, open_blank_tab, open_tab, role, wait }

import shading { vec2 }
import ./sea/whale { Whale }
import ./sea/world { World }

with test_tabs

// The window has the plain's shape, with four pixels to the meter.
fn open_sea() -> BrowserTab {
  tab = open_blank_tab()
  tab.add_gpu()
  tab.resize(640, 400)
  tab.set_frame_rate(10)
  tab.visit("/")
  wait(300ms)
  tab
}

// The color at a place on the plain.
fn color(tab: BrowserTab, x: F64, y: F64) -> TestColor {
  tab.color_at(css("canvas"), x * 4.0, y * 4.0)
}

fn click(tab: BrowserTab, x: F64, y: F64) {
  tab.point_at(css("canvas"), x * 4.0, y * 4.0)
  tab.pointer_down()
  tab.pointer_up()
}

// Only the last frames are drawn, since a GPU in software is slow.
fn skip(tab: BrowserTab, time: Duration) {
  tab.set_gpu_drawing(false)
  wait(time - 200ms)
  tab.set_gpu_drawing(true)
  wait(200ms)
}

// Skin is a slate blue, where the mud is always nearer to green.
fn is_skin(seen: TestColor) -> Bool { seen.b - seen.g > seen.g - seen.r > 0 and seen.b > 60 }

fn is_mud(seen: TestColor) -> Bool { seen.r < seen.g < seen.b and 25 < seen.b < 110 }

test "the floor is dark blue mud, and is drawn again after the GPU is lost" {
  set_time_limit(10m)
  tab = open_sea()
  expect is_mud(color(tab, 80.0, 90.0))

  tab.lose_gpu(missing_for: 3s)
  wait(2.5s)
  expect tab.texts(role(:alert)) == ["This page needs a browser that has WebGPU."]
  wait(2s)
  expect tab.count(role(:alert)) == 0 and is_mud(color(tab, 80.0, 90.0))
}

test "a browser without WebGPU is told so" {
  tab = open_tab("/")
  wait(100ms)
  expect tab.texts(role(:alert)) == ["This page needs a browser that has WebGPU."]
}

test "a click lowers a whale at that spot" {
  set_time_limit(10m)
  tab = open_sea()
  expect not is_skin(color(tab, 60.0, 60.0))
  click(tab, 60.0, 60.0)
  skip(tab, 6s)
  expect is_skin(color(tab, 60.0, 60.0)) and is_mud(color(tab, 130.0, 20.0))
}

// The average of a square of 3 by 3 samples, a meter or two apart, which evens out specks and
// wisps.
fn wash(tab: BrowserTab, x: F64, y: F64) -> TestColor {
  samples = List.filled_by(9, k => color(tab, x + F64(k % 3) * 1.5, y + F64(k / 3) * 1.5))
  TestColor {
    r: samples.sum(c => c.r) / 9,
    g: samples.sum(c => c.g) / 9,
    b: samples.sum(c => c.b) / 9,
  }
}

test "a whale's smell turns the water green downstream, and not upstream" {
  set_time_limit(10m)
  tab = open_sea()
  click(tab, 60.0, 50.0)
  skip(tab, 5s)
  (upstream, downstream) = (wash(tab, 20.0, 45.0), wash(tab, 95.0, 55.0))
  skip(tab, 12s)
  expect wash(tab, 95.0, 55.0).g > downstream.g + 12
  expect wash(tab, 20.0, 45.0).g < upstream.g + 4
}

// Only a hagfish is lilac, with less green than either red or blue.
fn is_hagfish(seen: TestColor) -> Bool {
  seen.r > seen.g + 5 and seen.b > seen.g + 15 and seen.r > 70
}

test "each hagfish is drawn where the world has it" {
  set_time_limit(10m)
  tab = open_sea()
  skip(tab, 4s)
  var twin = World.new(1)
  twin.advance(4.2)
  for backbone in twin.population.spines[..5] {
    expect backbone.joints[2..8].any(joint => is_hagfish(color(tab, F64(joint.x), F64(joint.y))))
  }
}

fn is_flesh(seen: TestColor) -> Bool {
  70 < seen.r < 180 and seen.r > seen.g + 30 and seen.g > seen.b - 15
}

fn is_amphipod(seen: TestColor) -> Bool { seen.r > 180 and seen.g > 130 and seen.b < seen.r - 65 }

fn is_bone(seen: TestColor) -> Bool {
  seen.r > 130 and seen.r - 25 < seen.g <= seen.r + 5 and seen.b < seen.g
}

fn is_worm(seen: TestColor) -> Bool { seen.r > 130 and seen.r > seen.g * 2 }

// The colors at 60 places along a whale's back.
fn colors_on(tab: BrowserTab, whale: Whale) -> List<TestColor> {
  List.filled_by(60, k => {
    at = whale.to_plain(vec2(0.1 + F32(k) * 0.011, F32(k % 3 - 1) * 0.02))
    color(tab, F64(at.x), F64(at.y))
  })
}

test "a whale shows skin, then flesh under amphipods, and then bones in a red garden" {
  set_time_limit(10m)
  tab = open_sea()
  click(tab, 50.0, 44.0)
  skip(tab, 6s)
  var twin = World.new(1)
  expect twin.lower(:humpback, vec2(50, 44))
  fresh = colors_on(tab, twin.falls[0].whale)
  expect fresh.count(is_skin) > 40 and fresh.count(is_flesh) + fresh.count(is_worm) == 0

  tab.set_frame_rate(5)
  skip(tab, 60s)
  opened = colors_on(tab, twin.falls[0].whale)
  expect opened.count(is_flesh) > 10 and opened.count(is_amphipod) > 5

  skip(tab, 80s)
  garden = colors_on(tab, twin.falls[0].whale)
  expect garden.count(is_bone) > 5 and garden.count(is_worm) > 10
}

test "a drag turns the current, and lowers nothing" {
  set_time_limit(10m)
  tab = open_sea()
  click(tab, 80.0, 50.0)
  tab.point_at(css("canvas"), 500.0, 80.0)
  tab.pointer_down()
  tab.point_at(css("canvas"), 400.0, 80.0)
  expect tab.count(css(".arrow")) == 1
  tab.pointer_up()
  skip(tab, 5s)
  (west, east) = (wash(tab, 40.0, 48.0), wash(tab, 118.0, 48.0))
  skip(tab, 12s)
  expect wash(tab, 40.0, 48.0).g > west.g + 12 and wash(tab, 118.0, 48.0).g < east.g + 4
  expect tab.count(css(".arrow")) == 0 and is_mud(color(tab, 125.0, 20.0))
}

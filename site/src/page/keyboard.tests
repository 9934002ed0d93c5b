// Whatever a mouse can do or find out, the keys can too.
import shading { vec2 }
import test_tabs { BrowserTab, css, wait }
import ../sea/world { World }
import ./colors { color, is_skin }
import ./readings { from_whales }
import ./viewer { open_sea, skip }

with test_tabs

// Moves the crosshair by this many steps of 16 pixels.
fn steer(tab: BrowserTab, east: Int, south: Int) {
  for _ in 0..east.abs() {
    tab.press(if east > 0 { "right" } else { "left" })
  }

  for _ in 0..south.abs() {
    tab.press(if south > 0 { "down" } else { "up" })
  }
}

test "the keys lower a whale at a chosen place" {
  set_time_limit(10m)
  tab = open_sea()
  steer(tab, 8, -8)
  tab.press("c")
  skip(tab, 6s)
  expect from_whales(tab) == "244,800,000"
  expect is_skin(color(tab, vec2(105.6, 24.4)))
}

test "the keys read an animal's card, and put it away" {
  set_time_limit(10m)
  tab = open_sea()
  steer(tab, 9, 2)
  wait(500ms)
  expect tab.texts(css(".note strong")) == ["Bone worm, feeding"]
  expect tab.count(css(".crosshair")) == 1
  tab.press("escape")
  wait(200ms)
  expect tab.count(css(".note")) == 0 and tab.count(css(".crosshair")) == 0
}

test "the keys move the view to a whale that's out of sight, and look closer" {
  set_time_limit(10m)
  tab = open_sea(5s, width: 390, height: 800)

  // The view has followed the new whale, at 50 meters east. There are 8 pixels to the meter.
  old_whale = World.opening().falls[0].whale
  steer(tab, ((old_whale.at.x - 50) / 2).to_int_clamped(0, 80), 4)
  tab.press("c")
  wait(3s)
  tab.click("Where the energy is")
  expect from_whales(tab) == "163,200,000"

  // The skeleton has come to the middle, where the crosshair starts again.
  tab.press("escape")
  steer(tab, 0, 1)
  steer(tab, 0, -1)
  wait(500ms)
  expect tab.texts(css(".note strong")) == ["Bone worm, feeding"]
}

test "the keys turn the current by a little" {
  set_time_limit(10m)
  tab = open_sea()

  // It starts 9 degrees south of east, and southeast begins at 22.5.
  for _ in 0..2 { tab.press("shift+d") }
  wait(1s)
  expect tab.name_of(css(".compass")) == "The current flows east"
  tab.press("shift+d")
  wait(1s)
  expect tab.name_of(css(".compass")) == "The current flows southeast"
  tab.press("shift+a")
  wait(1s)
  expect tab.name_of(css(".compass")) == "The current flows east"
}

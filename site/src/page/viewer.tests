// Helpers that open the page, and do what a viewer does.
import shading { Vec2, vec2 }
import test_tabs { BrowserTab, css, open_blank_tab, wait }
import ../sea/nature { Nature }
import ../sea/world { World }
import ./camera { Camera }
import ./readings { energy_figures }

// Opens the page, and lets it run for this long.
pub fn open_sea(
  time: Duration = 300ms,
  width: Int = 800,
  height: Int = 500,
  has_touch: Bool = false,
) -> BrowserTab {
  tab = open_undrawn(width, height, has_touch)
  skip(tab, time)
  tab
}

// Opens the page for a test that needs no picture.
pub fn open_undrawn(width: Int = 800, height: Int = 500, has_touch: Bool = false) -> BrowserTab {
  tab = open_blank_tab()
  tab.add_gpu()
  if has_touch { tab.add_touch_screen() }
  tab.resize(width, height)
  tab.set_frame_rate(10)
  tab.set_gpu_drawing(false)
  tab.visit("/")
  tab
}

// The same, paused a second in.
pub fn open_paused(width: Int = 800, height: Int = 500, has_touch: Bool = false) -> BrowserTab {
  tab = open_undrawn(width, height, has_touch)
  wait(1s)
  tab.press("p")
  wait(500ms)
  tab
}

// Only the last frames are drawn, since a GPU in software is slow.
pub fn skip(tab: BrowserTab, time: Duration) {
  tab.set_gpu_drawing(false)
  wait(time - 200ms)
  tab.set_gpu_drawing(true)
  wait(200ms)
  tab.set_gpu_drawing(false)
}

// The world of a page that's been left alone at the usual pace, and then paused. The books tell
// how far it has got.
pub fn twin_of(tab: BrowserTab) -> World {
  spent = energy_figures(tab)[4]
  var twin = World.opening(), nature = Nature()
  while twin.ledger.spent < spent {
    nature.act(edit twin, 0.1)
    twin.advance(0.1)
  }

  expect twin.ledger.spent == spent
  twin
}

// The camera of a page that has just opened in a window of this size.
pub fn camera_in(width: Int = 800, height: Int = 500) -> Camera {
  var lens = Camera()
  lens.resize(vec2(F32(width), F32(height)))
  lens
}

// ## The pointer, which always goes by pixels

// Where a place on the plain is on the first screen of the usual window, which has its shape.
pub fn pixel_of(place: Vec2) -> Vec2 { place * 5 }

pub fn point(tab: BrowserTab, pixel: Vec2) {
  tab.point_at(css("canvas"), F64(pixel.x), F64(pixel.y))
}

pub fn click(tab: BrowserTab, pixel: Vec2) {
  point(tab, pixel)
  tab.pointer_down()
  tab.pointer_up()
}

// Puts a finger down, and leaves it there.
pub fn touch(tab: BrowserTab, pixel: Vec2, finger: Int = 1) {
  tab.finger_down(css("canvas"), F64(pixel.x), F64(pixel.y), finger: finger)
}

pub fn tap(tab: BrowserTab, pixel: Vec2) {
  touch(tab, pixel)
  tab.finger_up()
}

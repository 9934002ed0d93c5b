// Helpers that open the page, and do what a viewer does.
import shading { Vec2 }
import test_tabs { BrowserTab, css, open_blank_tab, wait }
import ../sea/nature { Nature }
import ../sea/world { World }
import ./readings { number }

// The usual window has the plain's shape, with this many pixels to the meter.
pub const scale: F32 = 5.0

// Opens the page, and lets it run for this long.
pub fn open_sea(
  time: Duration = 300ms,
  width: Int = 800,
  height: Int = 500,
  has_touch: Bool = false,
) -> BrowserTab {
  tab = open_undrawn(width, height, has_touch)
  skip(tab, time)
  tab
}

// Opens the page for a test that needs no picture.
pub fn open_undrawn(width: Int, height: Int, has_touch: Bool = false) -> BrowserTab {
  tab = open_blank_tab()
  tab.add_gpu()
  if has_touch { tab.add_touch_screen() }
  tab.resize(width, height)
  tab.set_frame_rate(10)
  tab.set_gpu_drawing(false)
  tab.visit("/")
  tab
}

// The same, paused a second in.
pub fn open_paused(width: Int, height: Int, has_touch: Bool = false) -> BrowserTab {
  tab = open_undrawn(width, height, has_touch)
  wait(1s)
  tab.press("p")
  wait(500ms)
  tab
}

// Only the last frames are drawn, since a GPU in software is slow.
pub fn skip(tab: BrowserTab, time: Duration) {
  tab.set_gpu_drawing(false)
  wait(time - 200ms)
  tab.set_gpu_drawing(true)
  wait(200ms)
  tab.set_gpu_drawing(false)
}

// The world of a page that's been left alone at the usual pace, and then paused. The books tell
// how far it has got.
pub fn twin_of(tab: BrowserTab) -> World {
  spent = number(tab.texts(css(".books .of-spent dd"))[0])
  var twin = World.opening(), nature = Nature()
  while twin.ledger.spent < spent {
    nature.act(edit twin, 0.1)
    twin.advance(0.1)
  }

  expect twin.ledger.spent == spent
  twin
}

pub fn point(tab: BrowserTab, place: Vec2) {
  tab.point_at(css("canvas"), F64(place.x * scale), F64(place.y * scale))
}

pub fn click(tab: BrowserTab, place: Vec2) {
  point(tab, place)
  tab.pointer_down()
  tab.pointer_up()
}

// Helpers for the tests that look at the picture and the page.
import random { Rng }
import shading { Vec2, vec2 }
import test_tabs { BoundingBox, BrowserTab, TestColor, css, open_blank_tab, wait }
import ../sea/nature { Nature }
import ../sea/whale { Whale }
import ../sea/world { World }

// The usual window has the plain's shape, with this many pixels to the meter.
pub const scale: F32 = 5.0

// Opens the page, and lets it run for this long.
pub fn open_sea(
  time: Duration = 300ms,
  width: Int = 800,
  height: Int = 500,
  has_touch: Bool = false,
) -> BrowserTab {
  tab = open_undrawn(width, height, has_touch)
  skip(tab, time)
  tab
}

// Opens the page for a test that needs no picture.
pub fn open_undrawn(width: Int, height: Int, has_touch: Bool = false) -> BrowserTab {
  tab = open_blank_tab()
  tab.add_gpu()
  if has_touch { tab.add_touch_screen() }
  tab.resize(width, height)
  tab.set_frame_rate(10)
  tab.set_gpu_drawing(false)
  tab.visit("/")
  tab
}

// The same, paused a second in.
pub fn open_paused(width: Int, height: Int, has_touch: Bool = false) -> BrowserTab {
  tab = open_undrawn(width, height, has_touch)
  wait(1s)
  tab.press("p")
  wait(500ms)
  tab
}

// Only the last frames are drawn, since a GPU in software is slow.
pub fn skip(tab: BrowserTab, time: Duration) {
  tab.set_gpu_drawing(false)
  wait(time - 200ms)
  tab.set_gpu_drawing(true)
  wait(200ms)
  tab.set_gpu_drawing(false)
}

// The world of a page that's been left alone at the usual pace, and then paused. The books tell
// how far it has got.
pub fn twin_of(tab: BrowserTab) -> World {
  spent = number(tab.texts(css(".books .of-spent dd"))[0])
  var twin = World.opening(), nature = Nature()
  while twin.ledger.spent < spent {
    nature.act(edit twin, 0.1)
    twin.advance(0.1)
  }

  expect twin.ledger.spent == spent
  twin
}

pub fn number(text: Str) -> Int {
  text.replace(",", "").to_int() else panic("{text} isn't a number")
}

pub fn point(tab: BrowserTab, place: Vec2) {
  tab.point_at(css("canvas"), F64(place.x * scale), F64(place.y * scale))
}

pub fn click(tab: BrowserTab, place: Vec2) {
  point(tab, place)
  tab.pointer_down()
  tab.pointer_up()
}

pub fn pixel_color(tab: BrowserTab, pixel: Vec2) -> TestColor {
  tab.color_at(css("canvas"), F64(pixel.x), F64(pixel.y))
}

// The color at a place on the plain, while the camera shows all of it.
pub fn color(tab: BrowserTab, place: Vec2) -> TestColor { pixel_color(tab, place * scale) }

// The middle color of nine around a place, which passes over a speck or an animal.
pub fn wash(tab: BrowserTab, place: Vec2) -> TestColor {
  samples = List.filled_by(9, k => color(tab, place + vec2(F32(k % 3 - 1), F32(k / 3 - 1)) * 1.5))
  samples.sorted_by(seen => seen.g)[4]
}

// The colors at 60 places along a whale's back.
pub fn colors_on(tab: BrowserTab, whale: Whale) -> List<TestColor> {
  List.filled_by(
    60,
    k => color(tab, whale.to_plain(vec2(0.1 + F32(k) * 0.011, F32(k % 3 - 1) * 0.02))),
  )
}

pub fn is_mud(seen: TestColor) -> Bool { seen.r < seen.g < seen.b and 25 < seen.b < 110 }

// Skin is a slate blue, where lit mud is nearer to green.
pub fn is_skin(seen: TestColor) -> Bool { seen.b - seen.g > seen.g - seen.r > 0 and seen.r > 50 }

// A blue whale's is paler, and brighter than any mud.
pub fn is_blue_skin(seen: TestColor) -> Bool { seen.b > 115 and seen.b > seen.g + 12 > seen.r + 24 }

pub fn is_flesh(seen: TestColor) -> Bool {
  70 < seen.r < 180 and seen.r > seen.g + 30 and seen.g > seen.b - 15
}

pub fn is_bone(seen: TestColor) -> Bool {
  seen.r > 130 and seen.r - 25 < seen.g <= seen.r + 5 and seen.b < seen.g
}

// Only a hagfish is lilac, with less green than either red or blue.
pub fn is_hagfish(seen: TestColor) -> Bool {
  seen.r > seen.g + 5 and seen.b > seen.g + 15 and seen.r > 70
}

pub fn is_amphipod(seen: TestColor) -> Bool {
  seen.r > 180 and seen.g > 130 and seen.b < seen.r - 65
}

pub fn is_worm(seen: TestColor) -> Bool { seen.r > 130 and seen.r > seen.g * 2 }

pub fn story(tab: BrowserTab) -> Text { tab.texts(css(".heading [role=status]"))[0] }

pub fn is_in_window(tab: BrowserTab, box: BoundingBox) -> Bool {
  window = tab.bounding_box(css("canvas"))
  min(box.x, box.y) >= 0.0
    and box.x + box.width <= window.width
    and box.y + box.height <= window.height
}

pub fn middle_of(box: BoundingBox) -> Vec2 {
  vec2(F32(box.x + box.width / 2.0), F32(box.y + box.height / 2.0))
}

pub fn square_around(pixel: Vec2, reach: F32) -> BoundingBox {
  side = F64(reach * 2)
  BoundingBox { x: F64(pixel.x - reach), y: F64(pixel.y - reach), width: side, height: side }
}

pub fn is_on_water(tab: BrowserTab, pixel: Vec2) -> Bool {
  spot = square_around(pixel, 2)
  is_in_window(tab, spot) and not tab.bounding_boxes(css(".glass")).any(box => box.overlaps(spot))
}

// The size of a window from 320 by 300 up. Small ones are the likeliest, as they have least room.
pub fn draw_window(edit rng: Rng) -> (Int, Int) {
  (wider, taller) = ([1, 120, 600, 1700][rng.below(4)], [1, 120, 400, 800][rng.below(4)])
  (320 + rng.below(wider), 300 + rng.below(taller))
}

// Whether the middle of the followed animal's ring is in the window, with nothing over it.
pub fn is_followed_in_sight(tab: BrowserTab) -> Bool {
  spot = square_around(middle_of(tab.bounding_box(css(".ring"))), 4)
  panels = tab.bounding_boxes(css(".glass, .heading > p, .note, .toast"))
  is_in_window(tab, spot) and not panels.any(box => box.overlaps(spot))
}

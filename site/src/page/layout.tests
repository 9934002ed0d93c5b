// Helpers that measure where things lie in the window.
import random { Rng }
import shading { Vec2, vec2 }
import test_tabs { BoundingBox, BrowserTab, css }

pub fn lies_within(box: BoundingBox, outer: BoundingBox) -> Bool {
  box.x >= outer.x
    and box.y >= outer.y
    and box.x + box.width <= outer.x + outer.width
    and box.y + box.height <= outer.y + outer.height
}

// The canvas fills the window.
pub fn is_in_window(tab: BrowserTab, box: BoundingBox) -> Bool {
  lies_within(box, tab.bounding_box(css("canvas")))
}

// Each is wholly in the window, and none lies on another.
pub fn expect_apart_in_window(tab: BrowserTab, boxes: [BoundingBox]) {
  window = tab.bounding_box(css("canvas"))
  for k, box in boxes {
    expect lies_within(box, window) and not boxes[..k].any(other => other.overlaps(box))
  }
}

pub fn middle_of(box: BoundingBox) -> Vec2 {
  vec2(F32(box.x + box.width / 2.0), F32(box.y + box.height / 2.0))
}

pub fn square_around(pixel: Vec2, reach: F32) -> BoundingBox {
  side = F64(reach * 2)
  BoundingBox { x: F64(pixel.x - reach), y: F64(pixel.y - reach), width: side, height: side }
}

pub fn is_on_water(tab: BrowserTab, pixel: Vec2) -> Bool {
  spot = square_around(pixel, 2)
  is_in_window(tab, spot) and not tab.bounding_boxes(css(".glass")).any(box => box.overlaps(spot))
}

// Calls `check` in windows on each side of the style sheet's limits, and tells it whether the books
// are open. They have to be at first.
pub fn sweep_windows(tab: BrowserTab, check: fn(Bool)) {
  for are_books_open in [true, false] {
    for width in [320, 360, 380, 568, 759, 760, 844, 1280] {
      for height in [300, 375, 440, 519, 520, 568, 640, 800] {
        tab.resize(width, height)
        expect tab.bounding_box(css("canvas"))
          == BoundingBox { x: 0.0, y: 0.0, width: F64(width), height: F64(height) }
        check(are_books_open)
      }
    }

    tab.click("Where the energy is")
  }
}

// The size of a window from 320 by 300 up. Small ones are the likeliest, as they have least room.
pub fn draw_window(edit rng: Rng) -> (Int, Int) {
  (wider, taller) = ([1, 120, 600, 1700][rng.below(4)], [1, 120, 400, 800][rng.below(4)])
  (320 + rng.below(wider), 300 + rng.below(taller))
}

// Whether the middle of the followed animal's ring is in the window, with nothing over it.
pub fn is_followed_in_sight(tab: BrowserTab) -> Bool {
  spot = square_around(middle_of(tab.bounding_box(css(".ring"))), 4)
  panels = tab.bounding_boxes(css(".glass, .heading > p, .note, .toast"))
  is_in_window(tab, spot) and not panels.any(box => box.overlaps(spot))
}

// Helpers that measure where things lie in the window.
import random { Rng }
import shading { Vec2, vec2 }
import test_tabs { BoundingBox, BrowserTab, css }

pub fn is_in_window(tab: BrowserTab, box: BoundingBox) -> Bool {
  window = tab.bounding_box(css("canvas"))
  min(box.x, box.y) >= 0.0
    and box.x + box.width <= window.width
    and box.y + box.height <= window.height
}

pub fn middle_of(box: BoundingBox) -> Vec2 {
  vec2(F32(box.x + box.width / 2.0), F32(box.y + box.height / 2.0))
}

pub fn square_around(pixel: Vec2, reach: F32) -> BoundingBox {
  side = F64(reach * 2)
  BoundingBox { x: F64(pixel.x - reach), y: F64(pixel.y - reach), width: side, height: side }
}

pub fn is_on_water(tab: BrowserTab, pixel: Vec2) -> Bool {
  spot = square_around(pixel, 2)
  is_in_window(tab, spot) and not tab.bounding_boxes(css(".glass")).any(box => box.overlaps(spot))
}

// The size of a window from 320 by 300 up. Small ones are the likeliest, as they have least room.
pub fn draw_window(edit rng: Rng) -> (Int, Int) {
  (wider, taller) = ([1, 120, 600, 1700][rng.below(4)], [1, 120, 400, 800][rng.below(4)])
  (320 + rng.below(wider), 300 + rng.below(taller))
}

// Whether the middle of the followed animal's ring is in the window, with nothing over it.
pub fn is_followed_in_sight(tab: BrowserTab) -> Bool {
  spot = square_around(middle_of(tab.bounding_box(css(".ring"))), 4)
  panels = tab.bounding_boxes(css(".glass, .heading > p, .note, .toast"))
  is_in_window(tab, spot) and not panels.any(box => box.overlaps(spot))
}

// Helpers that tell what's in the picture by its colors.
import shading { Vec2, vec2 }
import test_tabs { BrowserTab, TestColor, css }
import ../sea/whale { Whale }
import ./viewer { pixel_of }

pub fn pixel_color(tab: BrowserTab, pixel: Vec2) -> TestColor {
  tab.color_at(css("canvas"), F64(pixel.x), F64(pixel.y))
}

// The color at a place on the plain, while the camera shows all of it.
pub fn color(tab: BrowserTab, place: Vec2) -> TestColor { pixel_color(tab, pixel_of(place)) }

// The middle color of nine around a place, which passes over a speck or an animal.
pub fn wash(tab: BrowserTab, place: Vec2) -> TestColor {
  samples = List.filled_by(9, k => color(tab, place + vec2(F32(k % 3 - 1), F32(k / 3 - 1)) * 1.5))
  samples.sorted_by(seen => seen.g)[4]
}

// The colors at 60 places along a whale's back.
pub fn colors_on(tab: BrowserTab, whale: Whale) -> List<TestColor> {
  List.filled_by(
    60,
    k => color(tab, whale.to_plain(vec2(0.1 + F32(k) * 0.011, F32(k % 3 - 1) * 0.02))),
  )
}

pub fn is_mud(seen: TestColor) -> Bool { seen.r < seen.g < seen.b and 25 < seen.b < 110 }

// Skin is a slate blue, where lit mud is nearer to green.
pub fn is_skin(seen: TestColor) -> Bool { seen.b - seen.g > seen.g - seen.r > 0 and seen.r > 50 }

// A blue whale's is paler, and brighter than any mud.
pub fn is_blue_skin(seen: TestColor) -> Bool { seen.b > 115 and seen.b > seen.g + 12 > seen.r + 24 }

pub fn is_flesh(seen: TestColor) -> Bool {
  70 < seen.r < 180 and seen.r > seen.g + 30 and seen.g > seen.b - 15
}

pub fn is_bone(seen: TestColor) -> Bool {
  seen.r > 130 and seen.r - 25 < seen.g <= seen.r + 5 and seen.b < seen.g
}

// Only a hagfish is lilac, with less green than either red or blue.
pub fn is_hagfish(seen: TestColor) -> Bool {
  seen.r > seen.g + 5 and seen.b > seen.g + 15 and seen.r > 70
}

pub fn is_amphipod(seen: TestColor) -> Bool {
  seen.r > 180 and seen.g > 130 and seen.b < seen.r - 65
}

pub fn is_worm(seen: TestColor) -> Bool { seen.r > 130 and seen.r > seen.g * 2 }

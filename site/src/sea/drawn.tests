// Helpers that measure a whale as the shaders draw it. They share nothing with the code that finds
// it a place, or that seats its diners.
import math { tau }
import shading { Vec2, direction, vec2 }
import ./outline
import ./plain
import ./whale { Species, Whale }

// In meters, for the lines that a rim is traced along.
const line_spacing: F32 = 0.2

const minke_rim = trace_rim(:minke)
const humpback_rim = trace_rim(:humpback)
const blue_rim = trace_rim(:blue)

// Where the outline crosses the lines of a grid, in whale lengths, if the whale curls clockwise.
fn trace_rim(species: Species) -> List<Vec2> {
  whale = Whale { species, at: plain.center, tailward: vec2(1, 0), curl: 0.5 }
  lines = (species.length * 1.1 / line_spacing).to_int_clamped(0, 1000)
  var rim = List<Vec2>()
  for line in 0..lines {
    offset = F32(line) * line_spacing / species.length - 0.05
    rim += crossings(whale, vec2(offset, -0.5), vec2(0, 1))
    rim += crossings(whale, vec2(-0.05, offset - 0.5), vec2(1, 0))
  }

  rim
}

fn crossings(whale: Whale, start: Vec2, way: Vec2) -> List<Vec2> {
  var found = List<Vec2>(), along: F32 = 0, was_inside = false
  while along < 1.1 {
    distance = outline.surface(whale, start + way * along).distance
    if (distance < 0) != was_inside { found.push(start + way * along) }
    was_inside = distance < 0
    along += max(distance.abs() * 0.6, 0.0004)
  }

  found
}

// Points all round a whale's edge, on the plain.
pub fn rim(whale: Whale) -> List<Vec2> {
  mirror = vec2(1, if whale.curl > 0 { 1 } else { -1 })
  traced = match whale.species {
    :minke => minke_rim
    :humpback => humpback_rim
    :blue => blue_rim
  }

  traced.map(on_body => whale.to_plain(on_body * mirror))
}

pub fn covers(whale: Whale, place: Vec2) -> Bool {
  outline.surface(whale, whale.to_body(place)).distance < 0
}

// A place, and points all round it at this distance.
fn around(meters: F32, place: Vec2) -> List<Vec2> {
  List.filled_by(24, k => place + direction(F32(k) * tau / 24) * meters) + [place]
}

pub fn touches(meters: F32, whale: Whale, place: Vec2) -> Bool {
  covers(whale, place) or around(meters, place).any(point => covers(whale, point))
}

// The patches that come this near to a place, some of them more than once. There are twelve pairs
// from the snout back, and the odd ones are on the side where y is positive.
pub fn patches_within(meters: F32, whale: Whale, place: Vec2) -> List<Int> {
  around(meters, place).map(point => {
    on_body = whale.to_body(point)
    (on_body.x * 12).to_int_clamped(0, 11) * 2 + (if on_body.y > 0 { 1 } else { 0 })
  })
}

// Whether a whale has this many meters of bare plain all round it. Two rims that cross may seem to
// be as much as `line_spacing` apart.
pub fn has_to_spare(meters: F32, whale: Whale, others: [Whale]) -> Bool {
  points = rim(whale)
  points.all(point => plain.keep_inside(point, meters) == point) and others.all(other => {
    facing = rim(other).filter(point => is_near(meters, whale, point))
    not covers(other, whale.at) and not covers(whale, other.at) and points.all(point => {
      not is_near(meters, other, point)
        or facing.all(across => (across - point).length_squared() >= meters * meters)
    })
  })
}

// No part of a whale is farther from its middle than 0.6 of its length.
fn is_near(meters: F32, whale: Whale, place: Vec2) -> Bool {
  (place - whale.at).length() < whale.species.length * 0.6 + meters
}

// Whether a line of mud, two pixels wide in a window of 1280 by 800, shows all round each whale.
pub fn lie_apart(whales: [Whale]) -> Bool {
  for k, whale in whales {
    if not has_to_spare(0.25, whale, whales[..k]) { return false }
  }

  true
}

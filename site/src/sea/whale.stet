// The shape of a whale, which lies on its belly in a slight curve. A point on its body is measured
// in whale lengths: x runs from 0.0 at the snout to 1.0 at the tips of the flukes, and y runs out
// sideways from the spine.
import shading { Vec2, direction, mix, saturate, smoothstep, vec2 }
import ../rules/carcass { Bulk, PatchId, pair_count }

// `girth` is half the width of the chest, and `flipper` the length of one, both in whale lengths.
pub table Species | label: Str | bulk: Bulk | length: F32 | girth: F32 | flipper: F32 {
  minke           | "Minke"    | 50         | 29.0        | 0.092      | 0.16
  humpback        | "Humpback" | 100        | 42.0        | 0.112      | 0.31
  blue            | "Blue"     | 180        | 58.0        | 0.078      | 0.15
}

// `tailward` is a unit vector, and `curl` is the angle that the spine turns through, which is never
// 0.0.
pub data Whale { species: Species, at: Vec2, tailward: Vec2, curl: F32 }

pub fn Whale.to_plain(self, on_body: Vec2) -> Vec2 {
  around = direction((on_body.x - 0.5) * @curl) * (1 / @curl - on_body.y)
  @at + vec2(around.y, 1 / @curl - around.x).rotate(@tailward) * @species.length
}

pub fn Whale.to_body(self, place: Vec2) -> Vec2 {
  local = (place - @at).rotate(vec2(@tailward.x, -@tailward.y)) * (@curl / @species.length)
  around = vec2(1 - local.y, local.x)
  vec2(0.5 + around.y.atan2(around.x) / @curl, (1 - around.length()) / @curl)
}

// How far the flank is from the spine, leaving out the flippers and the flukes.
pub fn Whale.half_width(self, x: F32) -> F32 {
  head = (1 - saturate(1 - x / 0.34).powi(2) + 0.00001).pow(0.58)
  tail = mix(1, 0.13, smoothstep(0.34, 0.92, x)) * smoothstep(0.98, 0.92, x)
  @species.girth * head * tail
}

pub fn Whale.nearest_on_spine(self, place: Vec2) -> Vec2 {
  @to_plain(vec2(saturate(@to_body(place).x), 0))
}

// In meters from the flank, and negative on top of the whale.
pub fn Whale.distance_to(self, place: Vec2) -> F32 {
  flank = @half_width(saturate(@to_body(place).x)) * @species.length
  (place - @nearest_on_spine(place)).length() - flank
}

// The rules' patch that a point of the body belongs to.
pub fn patch_at(on_body: Vec2) -> PatchId {
  pair = (on_body.x * pair_count).to_int_clamped(0, pair_count - 1)
  pair * 2 + (if on_body.y > 0 { 1 } else { 0 })
}

pub fn Whale.patch_under(self, place: Vec2) -> PatchId { patch_at(@to_body(place)) }

pub fn Whale.patch_center(self, patch: PatchId) -> Vec2 {
  x = (F32(patch / 2) + 0.5) / pair_count
  @to_plain(vec2(x, (F32(patch % 2) - 0.5) * @half_width(x)))
}

// Where a flipper joins the body, on the side where y is positive.
pub fn Whale.shoulder(self) -> Vec2 { vec2(0.3, @species.girth * 0.72) }

// The angle between the spine and the flipper on the side that `y` is on. The one inside the curve
// lies closer to the body.
pub fn Whale.flipper_angle(self, y: F32) -> F32 {
  if y * @curl > 0 { 0.9 } else { 1.2 }
}

// The stretch of sea floor where everything happens, seen from above. x runs east and y runs south,
// in meters of a sort: the animals are far larger than life, so that they can be watched.
import math { pi, tau }
import shading { Vec2, modulo, vec2 }

pub const size = vec2(160, 100)
pub const center = vec2(80, 50)

// The nearest point to `at` that's at least `margin` inside the plain.
pub fn keep_inside(at: Vec2, margin: F32) -> Vec2 {
  at.max(vec2(margin, margin)).min(size - vec2(margin, margin))
}

// Angles run clockwise from east.
pub fn angle_of(direction: Vec2) -> F32 { direction.y.atan2(direction.x) }

// The shorter way to turn from one angle to another, from -pi to pi.
pub fn turn_between(from: F32, to: F32) -> F32 { modulo(to - from + pi, tau) - pi }

// The light that everything is drawn in, and a few formulas that the shaders share.
import shading { Rgb, Vec2, exp, noise, rgb, saturate, smoothstep, sqrt, vec2, vec3 }
import ../rules/animal { max_whales }
import ../sea/current { Current }
import ../sea/plain

// No sunlight reaches this deep, so the light is a survey lamp's. It comes from the top left.
pub const toward_lamp = vec2(-0.6, -0.8)

const gloom = rgb(0.085, 0.135, 0.21)
const lamplight = rgb(0.85, 0.85, 0.68)

// A pool of lamplight on the floor.
pub data Pool { at: Vec2 = Vec2.zero(), radius: F32 = 1.0, strength: F32 = 0.0 }

// `pixel` is the width of one pixel on the plain.
pub data Light { time: F32, pixel: F32, current: Current, pools: [Pool; max_whales] }

pub fn Light.at(self, place: Vec2) -> Rgb {
  var pooled: F32 = 0
  for pool in @pools {
    reach = (place - pool.at).length_squared() / (pool.radius * pool.radius)
    pooled += pool.strength * exp(-reach)
  }

  outside = (place - plain.keep_inside(place, 4)).length()
  (gloom + lamplight * (pooled / (1 + pooled * 0.6))) * smoothstep(34, 0, outside)
}

// How much of a pixel a shape covers, when the pixel is `distance` outside its edge.
pub fn Light.coverage(self, distance: F32) -> F32 { saturate(0.5 - distance / (@pixel * 1.3)) }

// Fades out detail of this size when it's too fine for the screen, where it would only shimmer.
pub fn Light.resolves(self, size: F32) -> F32 { smoothstep(0.7, 2.2, size / @pixel) }

// How squarely a rounded surface faces the lamp, from 0.0 to 1.0. `tilt` points from its crest to
// its edge, and is 1.0 long at the edge.
pub fn facing(tilt: Vec2) -> F32 {
  normal = vec3(tilt.x, tilt.y, sqrt(saturate(1 - tilt.length_squared())))
  saturate(normal.dot(vec3(toward_lamp.x * 0.55, toward_lamp.y * 0.55, 0.835)))
}

// Noise at three scales, from 0.0 to 1.0. Each is turned as it's scaled, to hide the noise's grid.
pub fn mottle(at: Vec2) -> F32 {
  noise(at.rotate(vec2(0.8, 0.6))) * 0.55
    + noise(at.rotate(vec2(1.1, -2.0))) * 0.3
    + noise(at.rotate(vec2(-4.9, 1.7))) * 0.15
}

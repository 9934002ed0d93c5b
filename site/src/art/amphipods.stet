// Amphipods: amber, shrimplike, and always on their sides.
import gpu
import graphics { Fragment, RenderPass }
import shading {
  Quad, Rgba, Vec2, abs, direction, fract, mix, rgb, saturate, sin, smoothstep, sqrt, vec2,
}
import ../sea/world { World }
import ./critter { Critter }
import ./light { Light, facing }

pub fn draw(edit pass: RenderPass, world: World, light: Light) {
  amphipods = gpu.Buffer.of(critter.all(:amphipod, world))
  pass.draw_quads(
    amphipods,
    :premultiplied,
    amphipod => quad(amphipod, light),
    (pixel, amphipod) => color_at(amphipod, pixel, light),
  )
}

// A resting amphipod digs itself into the mud, where it looks smaller and fainter.
fn unburied(amphipod: Critter) -> F32 { saturate(amphipod.excitement * 2) }

// In meters, from the middle to the tips of the antennae.
fn radius(amphipod: Critter) -> F32 {
  (0.62 + amphipod.quirk * 0.4) * amphipod.growth * mix(0.7, 1, unburied(amphipod))
}

// It fidgets for as long as it's awake.
fn quad(amphipod: Critter, light: Light) -> Quad {
  phase = light.time * (5 + amphipod.quirk * 4) + amphipod.quirk * 90
  fidget = saturate(amphipod.excitement)
  forward = direction(amphipod.heading + sin(phase) * 0.25 * fidget) * radius(amphipod)
  side: F32 = if fract(amphipod.quirk * 64) < 0.5 { 1 } else { -1 }
  center = amphipod.at + direction(phase * 0.4) * (0.16 * fidget * amphipod.settled)
  Quad { center, across: forward, down: forward.perpendicular() * (0.7 * side) }
}

// The result is premultiplied.
fn color_at(amphipod: Critter, pixel: Fragment, light: Light) -> Rgba? {
  // x runs from the tail to the head, and y from the back to the legs, along an arched spine.
  flat = (pixel.uv * 2 - vec2(1, 1)) * vec2(1, 0.7)
  tail_curl = smoothstep(-0.2, -0.9, flat.x) * (0.2 + amphipod.settled * 0.2)
  (x, y) = (flat.x, flat.y + 0.2 - flat.x * flat.x * 0.35 - tail_curl)
  size = radius(amphipod)
  plump = (0.15 + amphipod.fullness * 0.08) * (0.45 + smoothstep(-0.75, 0.1, x) * 0.55)
  width = plump * sqrt(saturate(1 - ((x + 0.08) / 0.66).powi(6)))
  outside = max(abs(y) - width, abs(x + 0.08) - 0.66)
  if outside > 0.45 { return none }

  plates = 1 - smoothstep(0.6, 1, sin(x * 42 + y * 9)) * 0.5 * light.resolves(size * 0.1)
  eye = smoothstep(0.065, 0.04, vec2(x - 0.42, y + 0.02).length())
  shell = rgb(0.95, 0.33, 0.08).mix(rgb(1.0, 0.66, 0.36), fract(amphipod.quirk * 13))
  color = shell * ((0.3 + facing(vec2(0, y / plump)).powi(2) * 0.85) * plates * (1 - eye * 0.9))

  solid = max(light.coverage(outside * size), limbs(amphipod, vec2(x, y), light))
  shadow = smoothstep(0.2, 0, outside) * 0.4
  (amphipod.lit(color, light) * solid).with_alpha(max(solid, shadow))
    * (amphipod.opacity * mix(0.24, 1, unburied(amphipod)))
}

// The paddling legs and the antennae, which only show from close up.
fn limbs(amphipod: Critter, at: Vec2, light: Light) -> F32 {
  paddling = sin(light.time * 16 + at.x * 6) * at.y * 5 * saturate(amphipod.excitement)
  legs = smoothstep(0.3, 0.9, sin(at.x * 40 + at.y * 14 + paddling)) * smoothstep(0, 0.1, at.y)
    * smoothstep(0.45, 0.3, at.y) * smoothstep(0.48, 0.38, abs(at.x))
  antennae = smoothstep(0.03, 0.01, abs(abs(at.y + (at.x - 0.5) * 0.45) - (at.x - 0.5) * 0.3))
    * smoothstep(0.5, 0.55, at.x) * smoothstep(1, 0.8, at.x)
  max(legs, antennae) * 0.7 * light.resolves(0.07)
}

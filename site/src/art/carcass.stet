// A whale's soft parts.
import gpu
import graphics { Fragment, RenderPass }
import shading {
  Quad, Rgb, Rgba, Vec2, abs, black, clamp, exp, fract, mix, noise, rgb, saturate, sin, smoothstep,
  vec2,
}
import ../rules/carcass { pair_count, patch_count }
import ../sea/fall { Fall, opacity_at, scale_at }
import ../sea/outline { Surface }
import ../sea/whale { Species, Whale }
import ./light { Light, facing, mottle, toward_lamp }
import ./tissue

table skin_color(species: Species) -> Rgb {
  :minke    => rgb(0.075, 0.085, 0.11)
  :humpback => rgb(0.06, 0.08, 0.125)
  :blue     => rgb(0.13, 0.22, 0.34)
}

// `height` runs from 1.0 when a whale comes into sight to 0.0 on the floor.
data Sprite { whale: Whale, height: F32, depths: [F32; patch_count] }

pub fn draw(edit pass: RenderPass, falls: [Fall], light: Light) {
  whales = gpu.Buffer.of(falls.map(Sprite.of))
  pass.draw_quads(
    whales,
    :alpha,
    whale => whale.quad(),
    (pixel, whale) => whale.color_at(pixel, light),
  )
}

pub fn draw_shadows(edit pass: RenderPass, falls: [Fall]) {
  whales = gpu.Buffer.of(falls.map(Sprite.of))
  pass.draw_quads(
    whales,
    :alpha,
    whale => whale.shadow_quad(),
    (pixel, whale) => whale.shadow_at(pixel),
  )
}

fn Sprite.of(fall: Fall) -> Sprite {
  Sprite { whale: fall.posed(), height: fall.height(), depths: fall.depths.patches }
}

fn Sprite.scale(self) -> F32 { scale_at(@height) }

fn Sprite.quad(self) -> Quad {
  half = @whale.tailward * (@whale.species.length * @scale() * 0.62)
  Quad { center: @whale.at, across: half, down: half.perpendicular() * 0.76 }
}

// How far the diners have got at a point of the body. It's blended between the four nearest
// patches, and roughened, so that a wound has a ragged edge.
fn Sprite.depth_at(self, on_body: Vec2) -> F32 {
  grain = on_body * 17 + @whale.at
  at = on_body + vec2(noise(grain) - 0.5, noise(grain + vec2(8, 3)) - 0.5) * 0.05
  along = clamp(at.x * pair_count - 0.5, 0, pair_count - 1.001)
  first = along.to_int_clamped(0, pair_count - 2) * 2
  (rearward, rightward) = (smoothstep(0, 1, fract(along)), smoothstep(-0.035, 0.035, at.y))
  front = mix(@depths[first], @depths[first + 1], rightward)
  rear = mix(@depths[first + 2], @depths[first + 3], rightward)
  mix(front, rear, rearward)
}

fn Sprite.color_at(self, pixel: Fragment, light: Light) -> Rgba? {
  place = @whale.at + (pixel.position_2d() - @whale.at) / @scale()
  on_body = @whale.to_body(place)
  surface = outline.surface(@whale, on_body)
  blur = 1 + @height * @height * 12
  solid = light.coverage(surface.distance * @whale.species.length / blur)
  if solid == 0 { return none }

  thinness = max(surface.tilt.length(), surface.on_fin)
  skin = @skin(on_body, surface)
  wound = tissue.color_at(on_body * @whale.species.length, @depth_at(on_body), thinness, skin)
  lit = facing(surface.tilt.rotate(@whale.tailward))
  color = wound.rgb() * (0.1 + lit * lit * 1.2) + rgb(0.07, 0.1, 0.12) * lit.powi(26)
  (color * light.at(place)).with_alpha(solid * wound.a * opacity_at(@height))
}

// The skin is dark above, and paler on the flippers and low on the flanks.
fn Sprite.skin(self, at: Vec2, surface: Surface) -> Rgb {
  blotches = mottle(at * vec2(22, 34) + @whale.at)
  paleness = smoothstep(0.45, 0.8, surface.on_fin * 0.9 + (blotches - 0.5) * 0.8)
  dapple = smoothstep(0.5, 0.75, mottle(at * vec2(60, 85)))
  back = skin_color(@whale.species) * (0.8 + blotches * 0.4 + dapple * 0.45)
  back.mix(rgb(0.62, 0.68, 0.7), max(paleness, @barnacles(at))) * @creases(at)
}

// Barnacles crowd on the snout.
fn Sprite.barnacles(self, at: Vec2) -> F32 {
  crowding = smoothstep(0.22, 0.0, at.x) * noise(at * 30 + @whale.at)
  smoothstep(0.93, 0.99, noise(at.rotate(vec2(170, 90))) + crowding * 0.3) * 0.55
}

// The line of the mouth, the two blowholes and the ridge of the back, as a factor for the color.
fn Sprite.creases(self, at: Vec2) -> F32 {
  (x, y) = (at.x, abs(at.y))
  jaw = @whale.half_width(x - 0.018) * (0.7 + smoothstep(0.17, 0.27, x) * 0.3)
  mouth =
    exp(-((y - jaw) / 0.0028).powi(2)) * smoothstep(0.27, 0.24, x) * smoothstep(0.012, 0.022, x)
  blowholes = smoothstep(
    1.2,
    0.6,
    vec2((x - 0.205) / 0.014, (y - 0.007 - (x - 0.205) * 0.25) / 0.003).length(),
  )
  crest = smoothstep(0.45, 0.66, x) * smoothstep(0.95, 0.85, x) + smoothstep(0.2, 0.17, x) * 0.6
  lampward = -toward_lamp.cross(@whale.tailward)
  ridge = at.y / 0.005 * exp(-(y / 0.006).powi(2)) * crest * lampward
  (1 - mouth * 0.8) * (1 - blowholes * 0.9) * (1 + ridge * 0.9)
}

fn Sprite.shadow_quad(self) -> Quad {
  Quad.square(@whale.at - toward_lamp * @shadow_offset(), @whale.species.length * 0.75)
}

fn Sprite.shadow_offset(self) -> F32 { 1.1 + @height * 14 }

// The shadow draws in and sharpens as the whale nears the floor.
fn Sprite.shadow_at(self, pixel: Fragment) -> Rgba {
  on_body = @whale.to_body(pixel.position_2d() + toward_lamp * @shadow_offset())
  distance = outline.surface(@whale, on_body).distance * @whale.species.length
  softness = 1.1 + @height * 5
  bulk = smoothstep(2.2, 1.5, @depth_at(on_body)) * (1 - @height)
  black.with_alpha(smoothstep(softness, -softness * 0.7, distance) * 0.8 * bulk)
}

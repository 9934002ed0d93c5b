// What a whale does to the mud around it: the cloud that it raises as it lands, and the stain that
// its oil leaves, where mats of bacteria grow.
import gpu
import graphics { Fragment, RenderPass }
import shading { Quad, Rgba, Vec2, exp, noise, rgb, saturate, smoothstep, vec2 }
import ../sea/fall { Fall, sinking_seconds }
import ../sea/whale { Whale }
import ./light { Light, mottle }

const cloud_seconds: F32 = 8.0

// `depth` is the mean of the Fall's, and `since` is the time since it touched the floor.
data Imprint { whale: Whale, depth: F32, since: F32, remaining: F32 }

fn Imprint.of(fall: Fall) -> Imprint {
  Imprint {
    whale: fall.whale,
    depth: fall.depths.mean(),
    since: fall.age - sinking_seconds + 0.6,
    remaining: fall.remaining(),
  }
}

pub fn draw_stains(edit pass: RenderPass, falls: [Fall], light: Light) {
  stains = gpu.Buffer.of(falls.map(Imprint.of).filter(imprint => imprint.depth > 1.2))
  pass.draw_quads(
    stains,
    :premultiplied,
    stain => stain.quad(Vec2.zero(), 10),
    (pixel, stain) => stain.stain_at(pixel, light),
  )
}

pub fn draw_clouds(edit pass: RenderPass, falls: [Fall], light: Light) {
  clouds = gpu.Buffer.of(falls.map(Imprint.of).filter(imprint => 0 < imprint.since < cloud_seconds))
  pass.draw_quads(
    clouds,
    :alpha,
    cloud => cloud.quad(cloud.drift(light), 21),
    (pixel, cloud) => cloud.cloud_at(pixel, light),
  )
}

fn Imprint.quad(self, shift: Vec2, margin: F32) -> Quad {
  length = @whale.species.length
  down = @whale.tailward.perpendicular() * (length * 0.16 + margin)
  Quad { center: @whale.at + shift, across: @whale.tailward * (length * 0.5 + margin), down }
}

// The result is premultiplied.
fn Imprint.stain_at(self, pixel: Fragment, light: Light) -> Rgba {
  place = pixel.position_2d()
  spread = smoothstep(1.2, 2.45, @depth)
  outside = @whale.distance_to(place) + (mottle(place * 0.22) - 0.5) * 7
  black_mud = smoothstep(6 * spread, -2, outside) * spread * 0.85

  // The mats grow in lacy patches, out toward the edge of the stain.
  fringe = exp(-((outside - 1.5) / 2.6).powi(2)) * smoothstep(2.0, 2.45, @depth)
  lace = smoothstep(
    0.72,
    0.95,
    mottle(place * 1.3) * 0.62 + noise(place * 6) * 0.16 + fringe * 0.33,
  ) * saturate(fringe * 4)
  mat = rgb(0.3, 0.33, 0.3).mix(rgb(0.45, 0.26, 0.04), smoothstep(0.45, 0.7, noise(place * 0.3)))
  (mat * light.at(place) * lace).with_alpha(max(black_mud, lace)) * @remaining
}

fn Imprint.drift(self, light: Light) -> Vec2 { light.current.mean() * (@since * @since * 0.035) }

// The cloud rolls outward in a ring, slows, and thins as the current takes it.
fn Imprint.cloud_at(self, pixel: Fragment, light: Light) -> Rgba {
  place = pixel.position_2d() - @drift(light)
  radius = 10 * (1 - exp(@since * -0.65))
  outward = (place - @whale.nearest_on_spine(place)).normalize_or_zero()
  rolled = place - outward * (radius * 0.45)
  billows = mottle(rolled * 0.3 + vec2(0, @since * 0.12))
  outside = @whale.distance_to(place)
  ring = exp(-((outside - radius + (billows - 0.5) * radius * 0.9) / (0.6 + radius * 0.3)).powi(2))
  thickness = ring * smoothstep(0, 0.4, @since) * smoothstep(cloud_seconds, 0, @since)
    * smoothstep(19, 14, outside)
  shine = 0.75 + (billows - mottle(rolled * 0.3 + vec2(-0.12, @since * 0.12 - 0.16))) * 2.2
  (rgb(0.25, 0.32, 0.33) * light.at(place) * shine).with_alpha(thickness * 0.8 * @remaining)
}

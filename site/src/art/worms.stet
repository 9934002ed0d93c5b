// Bone worms. A larva is a red spark, and a worm that has taken root opens into a tuft of plumes.
import gpu
import graphics { Fragment, RenderPass }
import shading {
  Quad, Rgba, Vec2, abs, black, direction, fract, mix, rgb, saturate, sin, smoothstep, sqrt,
  transparent, vec2,
}
import ../sea/world { World }
import ./critter { Critter }
import ./light { Light }

const plume_count = 5

pub fn draw(edit pass: RenderPass, world: World, light: Light) {
  worms = gpu.Buffer.of(critter.all(:worm, world))
  pass.draw_quads(
    worms,
    :premultiplied,
    worm => quad(worm, light),
    (pixel, worm) => color_at(worm, pixel, light),
  )
}

// In meters. A tuft grows as its worm fills up, and most of them stay small.
fn plume_length(worm: Critter) -> F32 {
  (0.5 + worm.quirk.powi(4) * 1.05) * (0.75 + worm.fullness * 0.35) * smoothstep(0, 1, worm.rooted)
}

fn spark_radius(worm: Critter, light: Light) -> F32 {
  max(0.13 + saturate(worm.excitement) * 0.09, light.pixel * 1.2)
}

fn quad(worm: Critter, light: Light) -> Quad {
  Quad.square(worm.at, max(plume_length(worm) * 1.6, spark_radius(worm, light)))
}

// The result is premultiplied.
fn color_at(worm: Critter, pixel: Fragment, light: Light) -> Rgba {
  offset = pixel.position_2d() - worm.at
  glint = smoothstep(1, 0.3, offset.length() / spark_radius(worm, light)) * (1 - worm.rooted * 0.7)
  spark = worm.lit(rgb(1.2, 0.12, 0.2), light).opaque() * glint
  if worm.rooted < 0.02 { return spark * worm.opacity }

  // The plumes lean downstream, and gusts run through the garden in waves.
  length = plume_length(worm)
  gust = sin(light.time * 1.7 - worm.at.dot(direction(light.current.heading)) * 0.55)
  lean = direction(light.current.heading + gust * 0.45) * 0.42
  tuft = plumes(worm, offset / length - lean * min(offset.length() / length, 1.2).powi(2), light)
  shadow = black.with_alpha(smoothstep(1, 0.2, offset.length() / length) * 0.3)
  (shadow.mix(spark, glint) * (1 - tuft.a) + tuft) * worm.opacity
}

// `at` is in plume lengths from the root. Each plume is pale at its stalk, and feathery.
fn plumes(worm: Critter, at: Vec2, light: Light) -> Rgba {
  length = plume_length(worm)
  red = rgb(0.26, 0.002, 0.018).mix(rgb(0.95, 0.035, 0.04), fract(worm.quirk * 17))
  var sum = transparent
  for k in 0..plume_count {
    angle = worm.quirk * 50
      + F32(k) * 1.257
      + sin(light.time * 1.1 + worm.quirk * 70 + F32(k) * 2.1) * 0.22
    local = at.rotate(direction(angle)) * (1 + fract(worm.quirk * F32(k * 7 + 3)) * 0.4)
    (along, across) = (local.x, abs(local.y - local.x * local.x * 0.22))
    barbs = sin((along - across * 1.2) * 48) * light.resolves(length * 0.09)
    width = 0.02 + sqrt(saturate(1 - ((along - 0.6) / 0.4).powi(2))) * (0.08 + barbs * 0.05)

    // A plume that's thinner than a pixel only covers part of it.
    thinness = min(width * 2 * length / light.pixel, 1)
    solid = light.coverage(max(across - width, abs(along - 0.5) - 0.5) * length) * thinness
    color = rgb(0.9, 0.25, 0.25).mix(red, smoothstep(0.05, 0.35, along))
      * (0.55 + along * 0.65 - across * 1.5 + barbs * 0.1)
    sum = sum.mix(color.opaque(), solid)
  }

  worm.lit(sum.rgb(), light).with_alpha(sum.a)
}

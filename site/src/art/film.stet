// Turns the light in a picture into what the screen shows.
import graphics { Frame, Texture }
import shading { Rgb, Vec2, black, direction, exp, fract, sqrt, transparent, vec2 }

const halo_samples = 24

// Turning by this much each time spreads samples evenly around a point.
const golden_angle: F32 = 2.39996

pub fn develop(take blank: Frame, picture: Texture) {
  var frame = blank
  (width, height) = (frame.width.ceil_div(5), frame.height.ceil_div(5))
  stretch = vec2(F32(height) / F32(width), 1)
  near = frame.render_to_texture(width, height, transparent, (edit pass) => {
    pass.fill(pixel => blur(picture, pixel.uv, stretch * 0.008))
  })

  halo = frame.render_to_texture(width, height, transparent, (edit pass) => {
    pass.fill(pixel => blur(near, pixel.uv, stretch * 0.035))
  })

  frame.render_to_screen(black, (edit pass) => pass.fill(pixel => {
    // Water scatters light, so bright things have a halo.
    light = picture.sample(pixel.uv).rgb() + halo.sample(pixel.uv).rgb() * 0.22
    vignette = 1.1 - (pixel.uv - vec2(0.5, 0.5)).length_squared() * 0.9

    // A little dither keeps the dark gradients from breaking into bands.
    dither = 0.98 + fract(pixel.x * 0.7549 + pixel.y * 0.5698) * 0.04
    (light * (vignette * dither)).map(film_curve)
  }))
}

// Deepens the shadows, and lets bright colors fade gently to white.
fn film_curve(amount: F32) -> F32 { max(1 - exp(amount * -1.9), 0.00001).pow(1.14) }

fn blur(picture: Texture, uv: Vec2, radius: Vec2) -> Rgb {
  var sum = black
  for k in 0..halo_samples {
    offset = direction(F32(k) * golden_angle) * sqrt((F32(k) + 0.5) / halo_samples)
    sum += picture.sample(uv + offset * radius).rgb()
  }

  sum / halo_samples
}

// What a whale looks like as it's eaten: skin, the blubber under it, and then muscle. Places are in
// meters along and across the body, and a depth is as in sea/depths.stet.
import shading { Rgb, Rgba, Vec2, abs, noise, rgb, smoothstep, vec2 }
import ./light { mottle }

const blubber = rgb(0.72, 0.6, 0.5)

// The color is clear where the flesh has gone. `thinness` runs from 0.0 over the spine to 1.0 at
// the edges, where the bones show through first.
pub fn color_at(place: Vec2, depth: F32, thinness: F32, skin: Rgb) -> Rgba {
  // A few rags of hide hang on well after the rest has gone.
  rags = smoothstep(0.5, 0.8, mottle(place * vec2(0.3, 0.5) + vec2(20, 7)))
  torn = depth + (mottle(place * 1.3) - 0.5) * 0.3 - rags * 0.5 * smoothstep(0.5, 0.9, depth)
  lip = hide(place, depth - rags * 0.75, skin)
    .mix(rgb(0.6, 0.28, 0.25), smoothstep(0.92, 1.0, torn))

  // The lip of a hole shades the flesh inside it.
  flesh = muscle(place, depth) * (0.3 + smoothstep(1.0, 1.14, torn) * 0.7)
  color = lip.mix(flesh, smoothstep(1.0, 1.02, torn))

  shreds = (mottle(place * vec2(0.4, 1.1)) - 0.5) * 1.5 + thinness * 0.3 - rags * 0.3
  frayed = depth + shreds * smoothstep(2.25, 1.8, depth) * smoothstep(1.05, 1.45, depth)
  (color * (1 - smoothstep(1.68, 1.86, frayed) * 0.55)).with_alpha(smoothstep(1.88, 1.84, frayed))
}

// The skin is rasped off in spots, which grow and run together.
fn hide(place: Vec2, depth: F32, skin: Rgb) -> Rgb {
  rasped = depth + (mottle(place * 0.6) - 0.5) * 1.9 * smoothstep(0, 0.2, depth)
  fat = blubber * (0.35 + smoothstep(0.6, 0.8, rasped) * 0.35 + mottle(place * 3) * 0.35)
  (skin * (1 - smoothstep(0.45, 0.6, rasped) * 0.5)).mix(fat, smoothstep(0.6, 0.63, rasped))
}

// Muscle lies in long bundles with sinew between them, and pales as it's picked over.
fn muscle(place: Vec2, depth: F32) -> Rgb {
  grain = vec2(place.x, abs(place.y) + place.x * 0.12 + noise(place * 0.5) * 0.7)
  bundles = abs(mottle(grain * vec2(0.22, 1.3)) * 2 - 1)
  fibers = noise(grain * vec2(1.2, 11))
  meat =
    rgb(0.2, 0.035, 0.05).mix(rgb(0.5, 0.22, 0.2), mottle(place * 0.45) * 1.4 + depth * 0.5 - 1.1)
  sinew = smoothstep(0.07, 0, bundles) * fibers * 0.4
  (meat.max(rgb(0.1, 0.015, 0.025)) * (0.45 + bundles * 0.9 + fibers * 0.4)).mix(blubber, sinew)
}

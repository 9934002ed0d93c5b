// What's in the water above the floor: the smell, made visible, and the snow that drifts through
// it.
import gpu
import graphics { Fragment, Grid }
import shading {
  Quad, Rgb, Rgba, Vec2, Vec3, modulo, noise, random, rgb, sin, smoothstep, sqrt, vec2, vec3,
}
import ../sea/current { Current }
import ../sea/plain
import ../sea/plume { Plume }
import ./light { Light }

const hide_smell = rgb(0.1, 0.85, 0.62)
const flesh_smell = rgb(1.0, 0.5, 0.12)
const bone_smell = rgb(0.55, 0.16, 0.75)

// The plume, where shaders can read it.
pub type Smells { grid: Grid<Vec3> }

pub fn Smells.new() -> Smells {
  Smells { grid: Grid.filled(plume.columns, plume.rows, Vec3.zero()) }
}

pub fn Smells.copy_from(edit self, source: Plume) { @grid.cells = gpu.Buffer.of(source.cells) }

// A faint smell is exaggerated, since that's enough to wake the hungriest animals.
pub fn color_of(smell: Vec3) -> Rgb {
  seen = smell / sqrt((smell.x + smell.y + smell.z) * 2600 + 250_000)
  hide_smell * seen.x + flesh_smell * seen.y + bone_smell * (seen.z * 0.55)
}

// A veil of color with a ragged edge, wherever the animals can smell something.
pub fn Smells.veil(self, at: Vec2, light: Light) -> Rgb {
  swirl = at * 0.12 + vec2(0.13, 0.09) * light.time
  place = at + vec2(noise(swirl) - 0.5, noise(swirl.perpendicular()) - 0.5) * 6
  inside = smoothstep(8, 0, (at - plain.keep_inside(at, 1)).length())
  color_of(@grid.sample(place / plain.size, (a, b, t) => a.mix(b, t))) * (inside * 0.03)
}

// A flake of marine snow. `nearness` runs from 0.0 on the floor to 1.0 just below the viewer.
pub data Flake { at: Vec2, nearness: F32 }

// The snow reaches this far beyond the plain, and comes back in at the opposite side.
const overhang = vec2(12, 12)

pub fn snow() -> gpu.Buffer<Flake> {
  gpu.Buffer.filled_by(1500, k => Flake {
    at: vec2(random(k *% 3), random(k *% 3 +% 1)) * (plain.size + overhang * 2) - overhang,
    nearness: random(k *% 3 +% 2),
  })
}

pub fn Flake.drift(edit self, current: Current, seconds: F32) {
  moved = @at + overhang + current.at(@at) * (seconds * (0.7 + @nearness * 0.5))
  span = plain.size + overhang * 2
  @at = vec2(modulo(moved.x, span.x), modulo(moved.y, span.y)) - overhang
}

pub fn Flake.quad(self, light: Light) -> Quad {
  radius = max(0.04 + @nearness.powi(30) * 0.16, light.pixel)
  streak = light.current.at(@at) * 0.02
  Quad.stroke(@at - streak, @at + streak, radius)
}

pub fn Flake.color_at(self, pixel: Fragment, light: Light) -> Rgba {
  twinkle = 0.6 + sin(light.time * (1 + @nearness) + @nearness * 900) * 0.4
  softness = smoothstep(0.5, 0.1, (pixel.uv - vec2(0.5, 0.5)).length())
  (light.at(@at) + rgb(0.1, 0.2, 0.25)).with_alpha(twinkle * softness * (0.1 + @nearness * 0.3))
}

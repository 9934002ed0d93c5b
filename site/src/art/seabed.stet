// The mud, and the manganese nodules that lie on it.
import graphics { Fragment }
import shading { Quad, Rgb, Rgba, Vec2, noise, random, rgb, sin, smoothstep, vec2 }
import ../sea/plain
import ./light { Light, facing, mottle, toward_lamp }

// Low hummocks, with fields of ripples between them.
fn height(at: Vec2) -> F32 {
  hummocks = mottle(at * 0.06)
  crests = at.dot(vec2(1.9, 0.9)) + hummocks * 26 + noise(at * 0.33) * 3.5
  ripples = sin(crests + sin(crests) * 0.45) * smoothstep(0.35, 0.8, noise(at * 0.035 + vec2(7, 3)))
  hummocks * 5 + ripples * 0.085 + noise(at.rotate(vec2(0.8, 0.5))) * 0.09
}

pub fn color_at(at: Vec2, light: Light) -> Rgb {
  slope = (height(at) - height(at + toward_lamp * 0.15)) / 0.15
  grain = (noise(at.rotate(vec2(4.1, 2.3))) - 0.5) * light.resolves(0.2)
    + (noise(at.rotate(vec2(-7, 12))) - 0.5) * light.resolves(0.07)
  mud = rgb(0.03, 0.08, 0.125).mix(rgb(0.085, 0.145, 0.16), mottle(at * 0.045 + vec2(40, 9)))
  mud * light.at(at) * (1 + slope * 0.85 + grain * 0.17)
}

pub data Stone { at: Vec2, radius: F32 }

// Stones lie in loose fields, and most of them are small.
pub fn stones() -> List<Stone> {
  scattered = List.filled_by(5000, k => Stone {
    at: vec2(random(k * 3) * 1.3 - 0.15, random(k * 3 + 1) * 1.4 - 0.2) * plain.size,
    radius: 0.11 + random(k * 3 + 2).powi(5) * 0.3 + random(k * 3 + 2).powi(150) * 1.1,
  })

  scattered.filter(stone => mottle(stone.at * 0.04 + vec2(3, 17)) > 0.64 - stone.radius * 0.14)
}

pub fn Stone.quad(self) -> Quad { Quad.square(@at, @radius * 2) }

pub fn Stone.color_at(self, pixel: Fragment, light: Light) -> Rgba {
  offset = (pixel.position_2d() - @at) / @radius
  tilt = offset * (0.8 + noise(offset * 1.1 + @at * 9) * 0.5)
  solid = light.coverage((tilt.length() - 1) * @radius)
  shadow = smoothstep(1.5, 0.6, (offset + toward_lamp * 0.45).length()) * 0.6
  crust = rgb(0.17, 0.16, 0.18) * (0.12 + facing(tilt).powi(3) * (0.4 + mottle(offset * 3 + @at)))
  (crust * light.at(@at) * solid).with_alpha(max(solid, shadow))
}

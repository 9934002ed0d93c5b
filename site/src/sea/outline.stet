// A whale's outline, as distances in whale lengths that are negative inside it. The shaders draw
// it, and its footprint is fitted to it.
import shading { Vec2, abs, cos, direction, saturate, sign, sin, smoothstep, sqrt, vec2 }
import ./whale { Whale }

// Where a point is on a whale's body. `tilt` runs from 0.0 on the crest of that part to 1.0 long at
// its edge, in the body's own directions. `on_fin` is 1.0 on a flipper and 0.0 on the trunk.
pub data Surface { distance: F32, tilt: Vec2, on_fin: F32 }

pub fn surface(whale: Whale, on_body: Vec2) -> Surface {
  trunk(whale, on_body).join(flipper(whale, on_body)).join(flukes(on_body))
}

// The same distance for a place on the plain, in meters.
pub fn distance(whale: Whale, place: Vec2) -> F32 {
  surface(whale, whale.to_body(place)).distance * whale.species.length
}

// Two parts melt into each other where they meet.
fn Surface.join(self, other: Surface) -> Surface {
  share = saturate(0.5 + (@distance - other.distance) / 0.024)
  Surface {
    distance: @distance + (other.distance - @distance) * share - 0.012 * share * (1 - share),
    tilt: @tilt.mix(other.tilt, share),
    on_fin: @on_fin + (other.on_fin - @on_fin) * share,
  }
}

fn trunk(whale: Whale, at: Vec2) -> Surface {
  width = whale.half_width(at.x)
  taper = (whale.half_width(at.x + 0.004) - whale.half_width(at.x - 0.004)) / 0.008
  beyond_the_ends = max(-at.x, at.x - 0.95)
  outward = vec2(-taper * abs(at.y), at.y) / (max(width, 0.002) * sqrt(1 + taper * taper))
  Surface {
    distance: max((abs(at.y) - width) / sqrt(1 + taper * taper), beyond_the_ends),
    tilt: outward,
    on_fin: 0,
  }
}

// A flipper sweeps back from the shoulder, and has a row of knobs along its leading edge.
fn flipper(whale: Whale, at: Vec2) -> Surface {
  (length, sweep) = (whale.species.flipper, direction(whale.flipper_angle(at.y)))
  from_shoulder = vec2(at.x, abs(at.y)) - whale.shoulder()
  along = from_shoulder.dot(sweep) / length
  across = from_shoulder.cross(sweep) - along * along * length * 0.16
  knobs = abs(cos(along * 26)) * smoothstep(0, -0.01, across) * length * 0.011
  width =
    (0.012 + length * 0.065) * sqrt(saturate(1 - along.powi(2))) * (0.8 + sin(along * 4.5) * 0.22)
  backward = vec2(sweep.y, -sweep.x * sign(at.y))
  Surface {
    distance: max(abs(across) - width - knobs, max(-along, along - 1) * length),
    tilt: backward * (across / max(width, 0.002) * 0.7),
    on_fin: smoothstep(0.05, 0.4, along),
  }
}

// The flukes are swept back to two points, with a notch between them.
fn flukes(at: Vec2) -> Surface {
  out = abs(at.y) / 0.15
  leading = 0.868 + out * 0.055 + out.powi(4) * 0.07
  trailing = 0.952 + smoothstep(0, 0.2, out) * 0.02 + out.powi(5) * 0.021 + sin(out * 38) * 0.0009
  chord = (at.x - leading) / max(trailing - leading, 0.004)
  Surface {
    distance: max(max((leading - at.x) * 0.7, at.x - trailing), (out - 1) * 0.15),
    tilt: vec2(min(saturate(chord) * 2 - 0.8, 0.3), at.y * 2),
    on_fin: smoothstep(0.6, 1.2, chord) * 0.35,
  }
}

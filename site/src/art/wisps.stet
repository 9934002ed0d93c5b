// Wisps of smell, like smoke from incense. One trails from each patch of each whale, as a string of
// knots that are let go one after another and carried off by the current.
import gpu
import graphics { Fragment }
import shading {
  Quad, Rgb, Rgba, Vec2, black, direction, exp, modulo, noise, random, smoothstep, sqrt, vec2,
}
import ../rules/animal { max_whales }
import ../rules/carcass { patch_count }
import ../sea/current { Current }
import ../sea/decay
import ../sea/world { World }
import ./light { Light }
import ./water

const wisp_count = max_whales * patch_count
const knots_per_wisp = 120

// A knot drifts for this many seconds, and then starts again from its whale.
const lifetime: F32 = 24.0

data Source { at: Vec2 = Vec2.zero(), color: Rgb = black }

// `elder` is the index of the knot that was let go just before this one.
pub data Knot { elder: u32, at: Vec2 = Vec2.zero(), color: Rgb = black, age: F32 = 0.0 }

pub fn knots() -> gpu.Buffer<Knot> {
  gpu.Buffer.of(List.filled_by(wisp_count * knots_per_wisp, k => Knot {
    elder: u32(if k % knots_per_wisp == 0 { k + knots_per_wisp - 1 } else { k - 1 }),
  }))
}

pub fn drift(edit all: gpu.Buffer<Knot>, world: World, seconds: F32) {
  (current, sources) = (world.current, gpu.Buffer.of(sources_in(world)))
  clock = F32(world.time.floor_mod(F64(lifetime)))
  all.each((k, edit knot) => {
    (wisp, turn) = (u32.wrap(k) / knots_per_wisp, u32.wrap(k) % knots_per_wisp)
    age = modulo(clock - F32(turn) * (lifetime / knots_per_wisp), lifetime)
    var adrift = seconds
    if age < knot.age {
      source = sources.items().get(wisp) else Source {}
      waver = noise(vec2(F32(wisp), (current.time - age) * 0.4))
      knot.at = source.at + direction(waver * 9) * 0.5
      knot.color = source.color * (0.25 + waver * waver * 2)
      adrift = age
    }

    // The wisps fan out at about the rate that the plume spreads.
    fanning = current.mean().perpendicular() * ((random(wisp) - 0.5) * 1.3 / sqrt(1 + age))
    knot.at += (current.at(knot.at) + turbulence(knot.at, current) + fanning) * adrift
    knot.age = age
  })
}

fn sources_in(world: World) -> List<Source> {
  var sources = List.filled(wisp_count, Source {})
  for landed in world.falls.filter(fall => fall.has_ever_landed()) {
    for id, patch in world.ledger.whales[landed.id].patches {
      sources[landed.id * patch_count + id] = Source {
        at: landed.whale.patch_center(id),
        color: water.color_of(decay.reek(patch) * 8),
      }
    }
  }

  sources
}

// Whirls that are too small for the plume's grid. They only curl the wisps.
fn turbulence(at: Vec2, current: Current) -> Vec2 {
  place = at * 0.11 + vec2(current.time * 0.07, current.time * -0.11)
  level = noise(place)
  vec2(noise(place + vec2(0, 0.05)) - level, level - noise(place + vec2(0.05, 0))) * 36
}

// A wisp widens as it goes. It isn't drawn between its newest knot and its oldest.
pub fn Knot.quad(self, all: gpu.Buffer<Knot>, light: Light) -> Quad {
  elder = all.items().get(@elder) else self
  is_shown = elder.age > @age and elder.color != black and @color != black
  half = if is_shown { (elder.at - @at) / 2 } else { Vec2.zero() }
  width = max(0.1 + @age * 0.05, light.pixel * 1.5)
  Quad { center: @at + half, across: half, down: half.normalize_or_zero().perpendicular() * width }
}

pub fn Knot.color_at(self, pixel: Fragment) -> Rgba {
  age = @age + pixel.uv.x * (lifetime / knots_per_wisp)
  strength = smoothstep(0, 1, age) * smoothstep(lifetime, lifetime * 0.4, age) / sqrt(1 + age * 1.5)
  @color.with_alpha(strength * 0.16 * exp(-(pixel.uv.y * 4 - 2).powi(2)))
}

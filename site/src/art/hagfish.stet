// Hagfish. Each is drawn as one ribbon of triangles along its spine.
import gpu
import graphics { RenderPass }
import shading {
  Rgb, Rgba, Vec2, Vec4, abs, black, fract, mix, rgb, saturate, sin, smoothstep, sqrt, vec2,
}
import ../sea/spine { joint_count }
import ../sea/world { World }
import ./critter { Critter }
import ./light { Light, facing, toward_lamp }

// The ribbon has this many rungs for each link of the spine, to round off its bends.
const smoothness = 3
const rung_count = (joint_count - 1) * smoothness + 1

// The ribbon is this many times as wide as the body, to leave room for the fin and the shadow.
const margin: F32 = 2.2

data Sprite { critter: Critter, joints: [Vec2; joint_count], length: F32 }

// A swimmer's stroke is a wave that runs down its body.
fn sprites(world: World) -> List<Sprite> {
  var found = List<Sprite>()
  for id, backbone in world.population.spines {
    (animal, body) = (world.ledger.animals[id], world.population.bodies[id])
    if not critter.is_visible(animal, body) { continue }
    var joints = backbone.joints
    for k in 1..joint_count {
      sway = sin(backbone.wave - F32(k) * 0.62) * min(body.speed / 5, 1) * (0.25 + F32(k) * 0.07)
      joints[k] += (backbone.joints[k] - backbone.joints[k - 1]).perpendicular() * sway
    }

    found.push(Sprite { critter: Critter.of(animal, body), joints, length: spine.length_of(body) })
  }

  found
}

// `along` runs from 0.0 at the nose to 1.0 at the tail, and `across` is in body radii.
data Rung { along: F32, across: F32, aside: Vec2 }

pub fn draw(edit pass: RenderPass, world: World, light: Light) {
  (all, camera) = (gpu.Buffer.of(sprites(world)), pass.camera)
  pass.draw(
    :triangle_strip,
    rung_count * 2,
    all.size,
    :premultiplied,
    (corner, id) => {
      (at, rung) = (try all.items().get(id)).corner(corner)
      (camera.project(at), rung)
    },
    (_, rung, id) => (try all.items().get(id)).color_at(rung, light),
  )
}

// A well-fed hagfish is visibly fatter.
fn Sprite.radius(self) -> F32 { @length * (0.03 + @critter.fullness * 0.026) }

fn Sprite.corner(self, corner: Size) -> (Vec2, Rung) {
  along = F32(corner / 2) / (rung_count - 1)
  aside = (@spline(along + 0.01) - @spline(along - 0.01)).normalize_or_zero().perpendicular()
  across = if corner % 2 == 0 { -margin } else { margin }
  (@spline(along) + aside * (across * @radius()), Rung { along, across, aside })
}

// A smooth curve that passes close to the joints.
fn Sprite.spline(self, along: F32) -> Vec2 {
  position = along * (joint_count - 1)
  k = (position + 0.5).to_int_clamped(1, joint_count - 2)
  t = position - F32(k) + 0.5
  (before, here, after) = (@joints[k - 1], @joints[k], @joints[k + 1])
  before.mix(here, 0.5).mix(here, t).mix(here.mix(after.mix(here, 0.5), t), t)
}

fn Sprite.color_at(self, rung: Rung, light: Light) -> Rgba {
  (along, across) = (rung.along, rung.across)
  width = sqrt(saturate((along - 0.02) / 0.07)) * mix(1, 0.12, smoothstep(0.5, 1.05, along))
  solid = light.coverage((abs(across) - width) * @radius()) * smoothstep(0.015, 0.03, along)
  lit = facing(rung.aside * (across / max(width, 0.05)))
  skin = rgb(0.45, 0.3, 0.62).mix(rgb(0.72, 0.45, 0.66), fract(@critter.quirk * 7))
  folds = 1 + sin(along * 130) * 0.06 * light.resolves(0.1)
  flesh = skin.mix(rgb(0.95, 0.7, 0.65), smoothstep(0.14, 0, along)) * (0.15 + lit * lit * folds)
  body = @critter.lit(flesh + rgb(0.5, 0.5, 0.5) * lit.powi(30), light)

  // The tail is a see-through paddle, and there are barbels around the mouth.
  paddle = smoothstep(0.55, 0.9, along) * sqrt(saturate((1 - along) / 0.07)) * 0.95
  barbels =
    smoothstep(0.25, 0.1, abs(abs(across) - (0.07 - along) * 17)) * smoothstep(0.06, 0.04, along)
  fin = max(
    light.coverage((abs(across) - paddle) * @radius()) * smoothstep(0.5, 0.6, along),
    barbels,
  ) * 0.5

  ends = smoothstep(0, 0.08, along) * smoothstep(1, 0.85, along)
  shadow = smoothstep(1.6, 0.4, abs(across + rung.aside.dot(toward_lamp) * 0.6)) * ends * 0.5
  (@critter.lit(skin, light) * fin).with_alpha(max(fin, shadow)).mix(body.opaque(), solid)
    * @critter.opacity
}

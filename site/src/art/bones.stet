// The skeleton.
import gpu
import graphics { Fragment, RenderPass }
import shading { Quad, Rgb, Rgba, Vec2, abs, mix, noise, rgb, saturate, smoothstep, sqrt, vec2 }
import ../sea/fall { Fall, scale_at }
import ../sea/skeleton { Bone }
import ./light { Light, facing, mottle, toward_lamp }

const shadow_reach: F32 = 0.5

// `depth` is how far the diners have got in the bone's patch, as in sea/depths.stet. `remaining`
// fades from 1.0 once the worms have nearly finished the whole skeleton. A rising whale's bones
// grow by `scale` about its `middle`, as its flesh does.
data Sprite { bone: Bone, depth: F32, remaining: F32, middle: Vec2, scale: F32 }

pub fn draw(edit pass: RenderPass, falls: [Fall], light: Light) {
  bones = gpu.Buffer.of(sprites(falls))
  pass.draw_quads(
    bones,
    :premultiplied,
    bone => bone.quad(),
    (pixel, bone) => bone.color_at(pixel, light),
  )
}

// A whale's bones aren't drawn until there's a hole to see them through.
fn sprites(falls: [Fall]) -> List<Sprite> {
  falls.filter(fall => fall.depths.patches.any(depth => depth > 1.5)).flat_map(fall => {
    (remaining, middle, scale) = (fall.remaining(), fall.whale.at, scale_at(fall.height()))
    fall.bones.map(bone => Sprite {
      bone,
      depth: fall.depths.patches[bone.patch],
      remaining,
      middle,
      scale,
    })
  })
}

fn Sprite.quad(self) -> Quad {
  margin = max(@bone.root, @bone.tip) * 1.4 + abs(@bone.bow) + shadow_reach * 2
  Quad.stroke(@middle.mix(@bone.from, @scale), @middle.mix(@bone.to, @scale), margin * @scale)
}

// The way from the bone's axis to a place, and the bone's radius there.
fn Sprite.offset(self, place: Vec2) -> (Vec2, F32) {
  (from, span) = (@bone.from, @bone.to - @bone.from)
  along = saturate((place - from).dot(span) / span.length_squared())

  // A slender bone swells into a knuckle at each end.
  is_slender = smoothstep(3, 6, span.length() / @bone.root) * smoothstep(0.6, 0.4, @bone.root)
  knuckles = 1 + (along * 2 - 1).powi(6) * 0.25 * is_slender
  (place - @bone.point(along, 0), mix(@bone.root, @bone.tip, along) * knuckles)
}

// The result is premultiplied, since it includes the bone's shadow.
fn Sprite.color_at(self, pixel: Fragment, light: Light) -> Rgba {
  place = @middle + (pixel.position_2d() - @middle) / @scale
  decay = smoothstep(2.35, 3.0, @depth)
  pits = mottle(place * 2.2)
  (offset, radius) = @offset(place)
  worn = radius * (1.04 - pits * (0.1 + decay * 0.5))
  solid = light.coverage(offset.length() - worn)

  (shadow_offset, _) = @offset(place + toward_lamp * 0.25)
  shadow = smoothstep(shadow_reach, -0.15, shadow_offset.length() - worn) * 0.62
  lit = facing(offset / worn * 0.92)
  color = ivory(place, @depth, pits) * (0.1 + lit * lit * 1.05) * light.at(place)

  // A bone that the worms have finished with settles halfway into the mud.
  (color * solid).with_alpha(max(solid, shadow))
    * (@remaining * mix(1, 0.6, smoothstep(2.9, 3, @depth)))
}

// A bone is pink when it's first bared, then bleaches, and is stained as the worms bore into it.
fn ivory(place: Vec2, depth: F32, pits: F32) -> Rgb {
  fresh = rgb(0.85, 0.52, 0.45).mix(rgb(0.9, 0.82, 0.64), smoothstep(1.9, 2.3, depth))
  stain = smoothstep(0.35, 0.9, mottle(place * 0.5) * 0.6 + (depth - 2.2) * 0.6)
  borings = smoothstep(0.72, 0.85, noise(place.rotate(vec2(7, 4)))) * smoothstep(2.25, 2.7, depth)
  fresh.mix(rgb(0.4, 0.28, 0.14), stain) * ((0.8 + pits * 0.35) * (1 - borings * 0.6))
}

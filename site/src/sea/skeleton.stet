// A whale's bones. They're laid out on the body's right side in whale lengths, and then mirrored.
import shading { Vec2, direction, mix, random, sin, smoothstep, vec2 }
import ../rules/carcass { PatchId }
import ./body { Seat }
import ./whale { Whale, patch_at }

const vertebra_count = 34
const rib_count = 11

// A rod whose radius goes from `root` to `tip`, and whose middle is bent `bow` to one side.
pub data Bone { from: Vec2, to: Vec2, root: F32, tip: F32, bow: F32 = 0.0, patch: PatchId = 0 }

// The point that's `along` of the way from one end to the other, and `across` radii to the side.
pub fn Bone.point(self, along: F32, across: F32) -> Vec2 {
  aside = @bow * 4 * along * (1 - along) + mix(@root, @tip, along) * across
  @from.mix(@to, along) + (@to - @from).normalize_or_zero().perpendicular() * aside
}

// The bones in meters on the plain, from the lowest to the highest.
pub fn of(whale: Whale) -> List<Bone> {
  var bones = List<Bone>()
  for side in [F32(1), -1] {
    half = ribs(whale, side) + arm(whale, side) + wings(whale) + jaws(whale)
    bones.append(half.map(bone => bone.placed(whale, side)))
  }

  bones + (backbone() + braincase(whale)).map(bone => bone.placed(whale, 1))
}

fn Bone.placed(self, whale: Whale, side: F32) -> Bone {
  (mirror, length) = (vec2(1, side), whale.species.length)
  Bone {
    from: whale.to_plain(@from * mirror),
    to: whale.to_plain(@to * mirror),
    root: @root * length,
    tip: @tip * length,
    bow: @bow * length * side,
    patch: patch_at(@from.mix(@to, 0.5) * mirror),
  }
}

// The vertebrae are closer together toward the tail.
fn vertebra_x(k: Int) -> F32 {
  along = F32(k) / (vertebra_count - 1)
  0.272 + along * (0.83 - along * 0.165)
}

fn backbone() -> List<Bone> {
  List.filled_by(vertebra_count, k => {
    at = vec2(vertebra_x(k), (random(k) - 0.5) * 0.003)
    radius = (vertebra_x(k + 1) - at.x) * 0.42
    half = vec2((random(k + 50) - 0.5) * 0.002, 0.0075 * smoothstep(1.05, 0.65, at.x))
    Bone { from: at - half, to: at + half, root: radius, tip: radius }
  })
}

// The blades that stand out sideways from the vertebrae.
fn wings(whale: Whale) -> List<Bone> {
  List.filled_by(vertebra_count - 9, k => {
    x = vertebra_x(k)
    span = min(0.024 + smoothstep(0.4, 0.56, x) * 0.018, whale.half_width(x) * 0.72)
    Bone { from: vec2(x, 0), to: vec2(x + span * 0.2, span), root: 0.0055, tip: 0.0036 }
  })
}

// The ribs have slumped, and no two lie quite alike.
fn ribs(whale: Whale, side: F32) -> List<Bone> {
  List.filled_by(rib_count, k => {
    x = vertebra_x(k + 1)
    slump = 0.026 + F32(k) * 0.003 + sin(F32(k * k) + side + whale.curl * 90) * 0.007
    span = whale.half_width(x + slump) * (0.78 + sin(F32(k) * 0.28 + 0.2) * 0.18)
    Bone { from: vec2(x, 0.022), to: vec2(x + slump, span), root: 0.0046, tip: 0.0028, bow: 0.011 }
  })
}

// One side of the long flat snout, and the lower jaw that bows out around it.
fn jaws(whale: Whale) -> List<Bone> {
  girth = whale.species.girth
  [
    Bone {
      from: vec2(0.225, girth * 0.74),
      to: vec2(0.022, 0.016),
      root: 0.0095,
      tip: 0.005,
      bow: girth * -0.17,
    },
    Bone { from: vec2(0.175, girth * 0.2), to: vec2(0.03, 0.004), root: girth * 0.2, tip: 0.004 },
    Bone { from: vec2(0.205, 0), to: vec2(0.198, girth * 0.56), root: 0.016, tip: 0.012 },
    Bone {
      from: vec2(0.228, 0),
      to: vec2(0.236, girth * 0.64),
      root: 0.017,
      tip: 0.009,
      bow: -0.006,
    },
  ]
}

fn braincase(whale: Whale) -> List<Bone> {
  [
    Bone { from: vec2(0.185, 0), to: vec2(0.04, 0), root: 0.006, tip: 0.002 },
    Bone { from: vec2(0.232, 0), to: vec2(0.195, 0), root: whale.species.girth * 0.26, tip: 0.013 },
  ]
}

// A shoulder blade, an upper arm, two bones of the forearm, and three fingers.
fn arm(whale: Whale, side: F32) -> List<Bone> {
  (shoulder, width) = (whale.shoulder(), 0.012 + whale.species.flipper * 0.065)
  var bones: List<Bone> = [
    Bone { from: shoulder, to: shoulder * vec2(0.97, 0.62), root: 0.006, tip: 0.015 },
    in_flipper(whale, side, vec2(0.04, 0), vec2(0.17, 0), width * 0.3),
    in_flipper(whale, side, vec2(0.23, -0.22), vec2(0.45, -0.25), width * 0.18),
    in_flipper(whale, side, vec2(0.23, 0.22), vec2(0.44, 0.25), width * 0.16),
  ]
  for finger in -1..=1 {
    for joint in 0..5 - finger.abs() * 2 {
      start = vec2(0.5 + F32(joint) * 0.092, F32(finger) * (0.36 - F32(joint) * 0.04))
      bones.push(
        in_flipper(whale, side, start, start + vec2(0.058, 0), width * (0.11 - F32(joint) * 0.01))
      )
    }
  }

  bones
}

// Each end's x runs from 0.0 to 1.0 along the flipper, and its y from -1.0 to 1.0 across it.
fn in_flipper(whale: Whale, side: F32, from: Vec2, to: Vec2, radius: F32) -> Bone {
  Bone {
    from: flipper_point(whale, side, from),
    to: flipper_point(whale, side, to),
    root: radius,
    tip: radius * 0.85,
  }
}

// A point of the flipper on `side`, as it would lie on the body's right.
pub fn flipper_point(whale: Whale, side: F32, at: Vec2) -> Vec2 {
  (length, sweep) = (whale.species.flipper, direction(whale.flipper_angle(side)))
  backward = at.x * at.x * length * 0.16 + at.y * (0.012 + length * 0.065)
  whale.shoulder() + sweep * (at.x * length) - sweep.perpendicular() * backward
}

// Places where a worm can take root. A longer bone has more of them.
pub fn seats(whale: Whale, bones: [Bone]) -> List<Seat> {
  var found = List<Seat>()
  for bone in bones {
    size = (bone.to - bone.from).length() + bone.root
    for _ in 0..(size * 4).to_int_clamped(3, 200) {
      at = bone.point(random(found.size), random(found.size + 9000) * 1.8 - 0.9)
      found.push(Seat { at, patch: whale.patch_under(at) })
    }
  }

  // The tail's bones are so few that chance alone could leave a patch there with none.
  for k in 0..vertebra_count {
    for side in [F32(1), -1] {
      at = whale.to_plain(vec2(vertebra_x(k), side * 0.002))
      found.push(Seat { at, patch: whale.patch_under(at) })
    }
  }

  found
}

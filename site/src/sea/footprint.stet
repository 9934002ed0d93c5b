// The room that a whale takes up on the floor, as about a hundred discs. Together they cover its
// trunk, its flippers, its flukes and its bones.
import shading { Vec2, vec2 }
import ./outline
import ./skeleton
import ./whale { Whale }

// No disc reaches more than this many meters beyond the whale.
pub const excess: F32 = 0.4

// Each disc is this many meters wider than would fit inside the whale, which fills the nicks
// between it and the next.
const padding: F32 = 0.28

// Discs that just fit inside one fluke, as x, y and radius in whale lengths. They run out to its
// tip, and the last fills the corner by the notch.
const fluke: [(F32, F32, F32); _] = [
  (0.913, 0.01, 0.039), (0.922, 0.03, 0.0397), (0.932, 0.05, 0.0398), (0.938, 0.07, 0.034),
  (0.9465, 0.089, 0.027), (0.955, 0.106, 0.02), (0.9647, 0.12, 0.0136), (0.9745, 0.132, 0.008),
  (0.983, 0.141, 0.004), (0.9905, 0.148, 0.0008), (0.959, 0.03, 0.0125),
]

pub data Disc { at: Vec2, radius: F32 }

// The discs, in meters on the plain.
pub fn of(whale: Whale) -> List<Disc> {
  var discs = List.filled_by(43, k => widest_at(whale, vec2(0.008 + F32(k) * 0.021, 0)))
  for side in [F32(1), -1] {
    for k in 1..=18 {
      on_flipper = skeleton.flipper_point(whale, side, vec2(F32(k) / 18.15, 0))
      discs.push(widest_at(whale, on_flipper * vec2(1, side)))
    }

    for (x, y, radius) in fluke { discs.push(placed(whale, vec2(x, y * side), radius)) }
  }

  discs
}

fn widest_at(whale: Whale, on_body: Vec2) -> Disc {
  placed(whale, on_body, -outline.surface(whale, on_body).distance)
}

// The body is squeezed on the inside of its curve, and stretched on the outside.
fn placed(whale: Whale, on_body: Vec2, radius: F32) -> Disc {
  stretch = 1 - on_body.y * whale.curl
  Disc { at: whale.to_plain(on_body), radius: radius * whale.species.length * stretch + padding }
}

import math { tau }
import shading { direction, mix }
import ./drawn
import ./whale { Species }

fn lying(species: Species, curl: F32) -> Whale {
  Whale { species, at: vec2(70, 40), tailward: direction(curl * 9), curl }
}

fn circle(at: Vec2, radius: F32) -> List<Vec2> {
  List.filled_by(48, k => at + direction(F32(k) * tau / 48) * radius)
}

fn covers(discs: [Disc], place: Vec2) -> Bool {
  discs.any(disc => (place - disc.at).length() < disc.radius)
}

const curls: [F32; _] = [-0.7, -0.5, -0.3, 0.3, 0.5, 0.7]

test "a footprint covers all that's drawn of a whale, and of its skeleton" {
  for species in Species.all {
    for curl in curls {
      whale = lying(species, curl)
      discs = of(whale)
      expect drawn.rim(whale).all(point => covers(discs, point))
      for bone in skeleton.of(whale) {
        for along in [F32(0), 0.5, 1] {
          section = circle(bone.point(along, 0), mix(bone.root, bone.tip, along))
          expect section.all(point => covers(discs, point))
        }
      }
    }
  }
}

test "a footprint reaches no farther beyond its whale than it says" {
  for species in Species.all {
    for curl in curls {
      whale = lying(species, curl)
      for disc in of(whale) {
        core = circle(disc.at, max(disc.radius - excess, 0))
        expect core.all(point => drawn.covers(whale, point))
      }
    }
  }
}

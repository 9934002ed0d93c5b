// Finds room on the plain for another whale.
import math { tau }
import shading { Vec2, direction, random, sqrt, vec2 }
import ./plain
import ./whale { Species, Whale }

// The gap, in meters, that's left between one whale's spine and the next one's flank.
const clearance: F32 = 12.0

// Tries a few headings at `wanted`, and then works outward from it in a spiral.
pub fn find(species: Species, wanted: Vec2, others: [Whale], seed: Int) -> Whale? {
  curl = (0.3 + random(seed) * 0.4) * (if random(seed + 1) < 0.5 { -1 } else { 1 })
  for attempt in 0..3000 {
    outward = direction(F32(attempt) * 2.4) * (sqrt(F32(attempt / 6)) * 5)
    tailward = direction((random(seed + 2) + F32(attempt) * 0.618) * tau)
    whale = Whale { species, at: wanted + outward, tailward, curl }
    if fits(whale, others) { return whale }
  }

  none
}

fn fits(whale: Whale, others: [Whale]) -> Bool {
  for k in 0..=8 {
    joint = whale.to_plain(vec2(F32(k) / 8, 0))
    if plain.keep_inside(joint, 7) != joint { return false }
    if others.any(other => other.distance_to(joint) < clearance) { return false }
  }

  true
}

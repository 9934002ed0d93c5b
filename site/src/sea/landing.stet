// Finds room on the plain for another whale.
import math { tau }
import shading { Vec2, direction, random, sqrt, vec2 }
import ./footprint
import ./room { Room }
import ./whale { Species, Whale }

// A whale always has at least this many meters of bare plain all round it.
const least_gap: F32 = 0.25

// Tries a few headings at `wanted`, and then works outward from it in a spiral.
pub fn find(species: Species, wanted: Vec2, others: [Whale], seed: Int) -> Whale? {
  curl = (0.3 + random(seed) * 0.4) * (if random(seed + 1) < 0.5 { -1 } else { 1 })
  chart = Room.among(others.flat_map(footprint.of), 7)
  for attempt in 0..3000 {
    outward = direction(F32(attempt) * 2.4) * (sqrt(F32(attempt / 6)) * 5)
    tailward = direction((random(seed + 2) + F32(attempt) * 0.618) * tau)
    whale = Whale { species, at: wanted + outward, tailward, curl }
    if fits(whale, chart) { return whale }
  }

  none
}

fn fits(whale: Whale, chart: Room) -> Bool {
  footprint.of(whale).all(disc => chart.around(disc.at) - disc.radius >= least_gap + room.error)
}

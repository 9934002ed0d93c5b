import ../rules/carcass { patch_count }
import ./whale { Species }

test "worms can reach the bone of every patch" (species: Species, is_mirrored: Bool) {
  whale = Whale {
    species,
    at: vec2(80, 50),
    tailward: vec2(0, 1),
    curl: if is_mirrored { -0.7 } else { 0.3 },
  }

  found = seats(whale, of(whale))
  for patch in 0..patch_count { expect found.any(seat => seat.patch == patch) }
}

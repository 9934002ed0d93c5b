import ../rules/carcass { patch_count }

fn lying(species: Species, heading: u8, curl: F32) -> Whale {
  Whale { species, at: vec2(70, 40), tailward: direction(F32(heading)), curl }
}

test "a point of the body is found again from its place on the plain" (
  species: Species,
  heading: u8,
  x: u8,
  y: i8,
) {
  on_body = vec2(F32(x) / 255, F32(y) / 400)
  for curl in [F32(-0.7), 0.3] {
    whale = lying(species, heading, curl)
    expect (whale.to_body(whale.to_plain(on_body)) - on_body).length() < 0.001
  }
}

test "the middle of each patch is on the whale, and in that patch" (species: Species, heading: u8) {
  whale = lying(species, heading, 0.5)
  for patch in 0..patch_count {
    center = whale.patch_center(patch)
    expect whale.distance_to(center) < 0 and patch_at(whale.to_body(center)) == patch
  }
}

test "a wound is drawn on the patch that was eaten, and on no other" {
  whale = Whale { species: :humpback, at: vec2(70, 40), tailward: vec2(1, 0), curl: 0.5 }
  for eaten in 0..patch_count {
    var sprite = Sprite { whale, height: 0, depths: [0; patch_count] }
    sprite.depths[eaten] = 1
    for patch in 0..patch_count {
      middle = whale.to_body(whale.patch_center(patch))
      on_flank = vec2(middle.x, if middle.y > 0 { 0.07 } else { -0.07 })
      expect (sprite.depth_at(on_flank) > 0.5) == (patch == eaten)
    }
  }
}

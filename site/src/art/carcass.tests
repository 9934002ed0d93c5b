import ../sea/drawn
import ../sea/world { World }

test "a wound is drawn on the patch that was eaten, and on no other" {
  whale = Whale { species: :humpback, at: vec2(70, 40), tailward: vec2(1, 0), curl: 0.5 }
  for eaten in 0..patch_count {
    var sprite = Sprite { whale, height: 0, depths: [0; patch_count] }
    sprite.depths[eaten] = 1
    for patch in 0..patch_count {
      middle = whale.to_body(whale.patch_center(patch))
      on_flank = vec2(middle.x, if middle.y > 0 { 0.07 } else { -0.07 })
      expect (sprite.depth_at(on_flank) > 0.5) == (patch == eaten)
    }
  }
}

test "a click finds a sinking whale wherever it's drawn, once it has come into sight" {
  var world = World.new(1)
  expect world.lower(each(Species.all), vec2(80, 50))
  expect world.fall_at(vec2(80, 50)) is not none
  for _ in 0..5 {
    world.advance(0.9)
    sprite = Sprite.of(world.falls[0])
    for point in drawn.rim(sprite.whale) {
      expect world.fall_at(sprite.whale.at + (point - sprite.whale.at) * sprite.scale()) is not none
    }
  }
}

import shading { vec2 }
import ./plain

test "a whale comes down where it's asked to, and its energy enters the ledger" {
  var world = World.new(1)
  expect world.lower(:humpback, vec2(60, 40))
  expect world.falls[0].whale.at == vec2(60, 40)
  expect world.ledger.lowered == 81_600_000
}

test "whales never lie on each other or over the edge" (wishes: List<(Species, u8, u8)>) {
  var world = World.new(1)
  for (species, x, y) in wishes { _ = world.lower(species, vec2(F32(x), F32(y))) }
  for fall in world.falls {
    for patch in 0..24 {
      at = fall.whale.patch_center(patch)
      expect plain.keep_inside(at, 0) == at
      expect world.falls.all(other => other.id == fall.id or other.whale.distance_to(at) > 3)
    }
  }
}

test "a full plain refuses another whale, and gains no energy from it" {
  var world = World.new(1)
  while world.lower(:minke, plain.center) {}
  expect world.falls.size == 8 and world.ledger.lowered == 8 * 40_800_000
}

test "a whale smells of hide alone, downstream, and only once it has landed" {
  var world = World.new(1)
  expect world.lower(:humpback, vec2(60, 50))
  world.advance(4.5)
  expect world.plume.cells.all(cell => cell.length() == 0) and world.ledger.spent == 0

  world.advance(15)
  expect world.plume.smell(:hide, vec2(90, 55)) > 300
  expect world.plume.smell(:hide, vec2(30, 45)) == 0
  expect world.plume.cells.all(cell => cell.y == 0 and cell.z == 0)
}

test "the rules run at the same rate at any frame rate" {
  for rate in [4, 10, 60, 144] {
    var world = World.new(1)
    for _ in 0..rate * 3 { world.advance(1 / F32(rate)) }
    expect 29 <= world.beats <= 30
  }
}

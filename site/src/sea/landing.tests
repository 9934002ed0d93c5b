import shading { Vec2, random, vec2 }
import ./drawn
import ./plain
import ./whale { Species, Whale }
import ./world { World }

fn whales(world: World) -> List<Whale> { world.falls.map(fall => fall.whale) }

// Clicks on the first screen, and returns how many pixels away the whale's middle lands, in a
// window of 1280 by 800.
fn miss(species: Species, pixel: Vec2, from_whales: Int) -> F32 {
  var world = World.opening()
  expect world.lower(species, pixel / 8)
  expect drawn.lie_apart(whales(world)) and world.ledger.lowered == from_whales
  (world.falls[2].whale.at * 8 - pixel).length()
}

test "a humpback that's lowered beside a flipper doesn't lie on it" {
  expect miss(:humpback, vec2(240, 360), 244_800_000) <= 80
}

test "a blue whale that's lowered on a strip of mud that it fits stays on that strip" {
  expect miss(:blue, vec2(80, 520), 310_080_000) <= 64
  expect miss(:blue, vec2(80, 560), 310_080_000) <= 64
}

test "a humpback that's lowered by the edge keeps both flippers on the plain" {
  expect miss(:humpback, vec2(40, 240), 244_800_000) <= 120
}

test "a humpback that's lowered on open mud lands on the click" {
  expect miss(:humpback, vec2(840, 200), 244_800_000) == 0
}

test "the button finds room for six minkes, whenever it's pressed" (tenths: u8) {
  var world = World.opening()
  world.advance(F32(tenths % 20) / 10)
  expect List.filled_by(7, _ => world.lower(:minke, world.promising_place()))
    == [true, true, true, true, true, true, false]
  expect drawn.lie_apart(whales(world)) and world.ledger.lowered == 408_000_000
}

test "blue whales from the button lie apart, and the one that's refused adds nothing" (tenths: u8) {
  var world = World.opening(), count = 0
  world.advance(F32(tenths % 20) / 10)
  while world.lower(:blue, world.promising_place()) { count += 1 }
  expect count > 0 and drawn.lie_apart(whales(world))
  expect world.ledger.lowered == 163_200_000 + count * 146_880_000
}

// A place on the plain or up to 20 meters beyond it, as a viewer who has zoomed out can click.
fn somewhere(seed: Int) -> Vec2 {
  vec2(random(seed), random(seed + 1)) * (plain.size + vec2(40, 40)) - vec2(20, 20)
}

test "no part of a whale ever lies on another or off the plain" (
  species: [Species; 12],
  seed: u16,
) {
  var world = World.new(1)
  for k, chosen in species { _ = world.lower(chosen, somewhere(Int(seed) * 24 + k * 2)) }
  expect world.falls.size > 2 and drawn.lie_apart(whales(world))
}

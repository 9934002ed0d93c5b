import shading { Vec2, fract, random, vec2 }
import tasks
import ./drawn
import ./plain
import ./whale { Species, Whale }
import ./world { World }

fn whales(world: World) -> List<Whale> { world.falls.map(fall => fall.whale) }

// Clicks on the first screen, and returns how many pixels away the whale's middle lands, in a
// window of 1280 by 800.
fn miss(species: Species, pixel: Vec2, from_whales: Int) -> F32 {
  var world = World.opening()
  expect world.lower(species, pixel / 8)
  expect drawn.lie_apart(whales(world)) and world.ledger.lowered == from_whales
  (world.falls[2].whale.at * 8 - pixel).length()
}

test "the first screen's whales lie as they always have" {
  lying = whales(World.opening())
  expect lying.map(whale => whale.at) == [vec2(108, 58), vec2(50, 44)]
  expect (lying[0].tailward - vec2(0.9136, -0.4065)).length() < 0.001
  expect (lying[1].tailward - vec2(0.4376, -0.8992)).length() < 0.001
  expect (lying[0].curl + 0.3506).abs() < 0.001 and (lying[1].curl - 0.4256).abs() < 0.001
}

test "a humpback that's lowered beside a flipper doesn't lie on it" {
  expect miss(:humpback, vec2(240, 360), 244_800_000) <= 80
}

test "a blue whale that's lowered on a strip of mud that it fits stays on that strip" {
  expect miss(:blue, vec2(80, 520), 310_080_000) <= 64
  expect miss(:blue, vec2(80, 560), 310_080_000) <= 64
}

test "a humpback that's lowered by the edge keeps both flippers on the plain" {
  expect miss(:humpback, vec2(40, 240), 244_800_000) <= 120
}

test "a humpback that's lowered on open mud lands on the click" {
  expect miss(:humpback, vec2(840, 200), 244_800_000) == 0
}

test "a whale keeps its room while it sinks, and as a skeleton" {
  var world = World.opening()
  expect world.falls[0].depths.mean() > 2 and not world.falls[1].has_ever_landed()
  for whale in whales(world) { expect world.lower(:minke, whale.at) }
  expect drawn.lie_apart(whales(world))
}

test "the button finds room for six minkes, whenever it's pressed" {
  var world = World.opening()
  world.advance(F32(each(0..20)) / 10)
  expect List.filled_by(7, _ => world.lower(:minke, world.promising_place()))
    == [true, true, true, true, true, true, false]
  expect drawn.lie_apart(whales(world)) and world.ledger.lowered == 408_000_000
}

test "blue whales from the button lie apart, and the one that's refused adds nothing" {
  var world = World.opening(), count = 0
  world.advance(F32(each(0..20)) / 10)
  while world.lower(:blue, world.promising_place()) { count += 1 }
  expect count > 0 and drawn.lie_apart(whales(world))
  expect world.ledger.lowered == 163_200_000 + count * 146_880_000
}

// A place on the plain or up to 20 meters beyond it, as a viewer who has zoomed out can click.
fn somewhere(seed: Int) -> Vec2 {
  vec2(random(seed), random(seed + 1)) * (plain.size + vec2(40, 40)) - vec2(20, 20)
}

test "no part of a whale ever lies on another or off the plain" (
  species: [Species; 12],
  seed: u16,
) {
  var world = World.new(1)
  for k, chosen in species { _ = world.lower(chosen, somewhere(Int(seed) * 24 + k * 2)) }
  expect world.falls.size > 2 and drawn.lie_apart(whales(world))
}

// ## Room to land

// The whale that `seed` brings, lying at `at` and facing a random way.
fn whale_for(species: Species, seed: Int, at: Vec2) -> Whale {
  alone = find(species, plain.center, [], seed) else panic("an empty plain has room")
  Whale { ..alone, at, tailward: direction(random(seed + 500) * tau) }
}

// Slides a whale from one place toward another, and stops it just before `is_clear` turns false.
fn slide(whale: Whale, from: Vec2, toward: Vec2, is_clear: fn(Whale) -> Bool) -> Whale {
  var clear = from, blocked = toward
  while (clear - blocked).length() > 0.02 {
    at = clear.mix(blocked, 0.5)
    if is_clear(Whale { ..whale, at }) { clear = at } else { blocked = at }
  }

  Whale { ..whale, at: clear }
}

test "a whale finds a pocket that has only 2 meters to spare" (species: Species, seed: u16) {
  set_time_limit(5m)
  first = Int(seed) * 40
  loose = whale_for(species, first, plain.center)
  snug = slide(loose, plain.center, somewhere(first), moved => drawn.has_to_spare(2, moved, []))
  walls = List.filled_by(7, k => {
    wall = whale_for(Species.all[(first + k) % 3], first + k * 3 + 3, plain.center)
    afar = snug.at + direction((F32(k) + random(first)) * tau / 7) * 70
    slide(wall, afar, snug.at, moved => drawn.has_to_spare(2, snug, [moved]))
  })

  expect find(species, snug.at, walls, first)?.at == snug.at
  for k in 0..4 {
    click = snug.at + direction(random(first + k) * tau) * (F32(k * k) * 3 + 1)
    landed = find(species, click, walls, first) else panic("it was refused")
    expect (landed.at - click).length() <= (snug.at - click).length() + 5
    expect drawn.has_to_spare(0.25, landed, walls)
  }
}

// A slow model. It tries a whale at the click, and every 1.5 meters east and south from there for
// as far as `range`, facing each of 60 ways.
fn has_roomy_place(whale: Whale, others: [Whale], click: Vec2, range: F32) -> Bool {
  crowded = crowded_squares(others)
  var places = List<Vec2>()
  for x in -130..=130 {
    for y in -90..=90 {
      way = vec2(F32(x), F32(y)) * 1.5
      if way.length() <= range and is_roomy(click + way, crowded) { places.push(click + way) }
    }
  }

  for heading in 0..60 {
    rim = drawn.rim(Whale { ..whale, at: vec2(0, 0), tailward: direction(F32(heading) * tau / 60) })
    shuffled = rim.sorted_by(point => fract(point.x * 1000))
    if places.any(at => shuffled.all(point => is_roomy(at + point, crowded))) { return true }
  }

  false
}

fn is_roomy(point: Vec2, crowded: [Bool]) -> Bool {
  2 <= point.x <= 158 and 2 <= point.y <= 98 and not crowded[square_at(point)]
}

// The plain in squares of a quarter of a meter, each true if any of it may be within 2 meters of a
// whale's rim.
fn crowded_squares(others: [Whale]) -> List<Bool> {
  nearby = List
    .filled_by(21 * 21, k => vec2(F32(k % 21 - 10), F32(k / 21 - 10)) / 4)
    .filter(way => way.length() < 2.36)
  var crowded = List.filled(640 * 400, false)
  for point in others.flat_map(drawn.rim) {
    for way in nearby { crowded[square_at(point + way)] = true }
  }

  crowded
}

fn square_at(point: Vec2) -> Int {
  (point.y * 4).to_int_clamped(0, 399) * 640 + (point.x * 4).to_int_clamped(0, 639)
}

test "the slow model finds the room that there is, and no other" {
  (lying, blue) = (whales(World.opening()), whale_for(:blue, 6, plain.center))
  expect has_roomy_place(blue, lying, vec2(10, 70), 8)
  expect not has_roomy_place(blue, lying, vec2(50, 44), 8)
  expect not has_roomy_place(blue, [], vec2(0, 0), 15)
}

test "a whale lands as near as a slow model finds room, and is refused only if that finds none" {
  set_time_limit(5m)
  var lying = List<Whale>(), refusals = 0
  plain_number = each(0..6)
  while refusals < 2 {
    seed = plain_number * 100 + (lying.size + refusals) * 4
    (species, click) = (Species.all[(random(seed + 3) * 3).to_int_clamped(0, 2)], somewhere(seed))
    whale = whale_for(species, seed, click)
    if find(species, click, lying, seed) is some(landed) {
      missed_by = (landed.at - click).length()
      expect missed_by == 0 or not has_roomy_place(whale, lying, click, max(missed_by - 5, 0))
      lying.push(landed)
    } else {
      expect not has_roomy_place(whale, lying, click, 1000)
      refusals += 1
    }
  }

  expect drawn.lie_apart(lying)
}

// ## Time to land

// Lowers a whale, and fails the test if that takes longer than `limit`. A test's CPU time is a
// count of the work done, so it's the same on any machine. For this search it's near to the time in
// node.
fn lower_within(limit: Duration, edit world: World, species: Species, at: Vec2) -> Bool {
  (after, has_room) = tasks.isolated(limits: tasks.Limits { cpu: :total(limit) }, () => {
    var tried = copy world
    has_landed = tried.lower(species, at)
    (tried, has_landed)
  }) catch _ {
    panic("a {species.name} whale took more than {limit} to place")
  }

  world = after
  has_room
}

test "each whale of an ordinary crowd is placed within 25 ms" {
  first = each(0..40) * 24
  var world = World.new(1)
  for k in 0..8 {
    species = if first % 48 == 0 { Species.blue } else { Species.all[(first / 24 + k * k) % 3] }
    expect lower_within(25ms, edit world, species, somewhere(first + k * 2))
  }
}

test "no whale takes 80 ms to place or to refuse" (species: [Species; 9], seed: u16) {
  var world = World.new(1)
  for k, chosen in species {
    _ = lower_within(80ms, edit world, chosen, somewhere(Int(seed) * 24 + k * 2))
  }

  expect world.falls.size > 2
}

// The plain after these clicks, which are in meters.
fn plain_after(clicks: [(Species, F32, F32)]) -> World {
  var world = World.new(1)
  for (species, x, y) in clicks { expect world.lower(species, vec2(x, y)) }
  world
}

// This plain and the next were bred to be slow, by moving one click at a time for thousands of
// rounds. They have many gaps that a blue whale very nearly fits.
test "a blue whale is placed within 80 ms on the most awkward plain" {
  var world = plain_after([
    (:humpback, 38, 53), (:blue, 82, 46), (:humpback, 122, 65), (:humpback, 113, 43),
    (:humpback, 74, 24), (:humpback, 1, 18), (:blue, 50, 82),
  ])
  expect lower_within(80ms, edit world, :blue, vec2(11, 56))
  expect drawn.lie_apart(whales(world))
}

test "seven whales can leave no room for a blue one, which is refused within 80 ms" {
  set_time_limit(5m)
  var world = plain_after([
    (:blue, 47, 75), (:humpback, 65, 6), (:blue, 21, 47), (:blue, 71, 37), (:humpback, 89, 89),
    (:blue, 132, 31), (:blue, 115, 61),
  ])
  expect not lower_within(80ms, edit world, :blue, vec2(0, 0))
  expect world.ledger.lowered == 5 * 146_880_000 + 2 * 81_600_000
  expect not has_roomy_place(whale_for(:blue, 21, plain.center), whales(world), vec2(0, 0), 1000)
  expect world.lower(:minke, vec2(0, 0))
}

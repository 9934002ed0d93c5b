import math { pi }
import shading { direction, vec2 }
import ../rules/kinds { Kind }
import ./drawn
import ./nature { Nature }
import ./plain
import ./whale { Whale }

test "a whale comes down where it's asked to, and its energy enters the ledger" {
  var world = World.new(1)
  expect world.lower(:humpback, vec2(60, 40))
  expect world.falls[0].whale.at == vec2(60, 40)
  expect world.ledger.lowered == 81_600_000
}

test "whales never lie on each other or over the edge" (wishes: List<(Species, u8, u8)>) {
  var world = World.new(1)
  for (species, x, y) in wishes { _ = world.lower(species, vec2(F32(x), F32(y))) }
  expect drawn.lie_apart(world.falls.map(fall => fall.whale))
}

test "a click on any part of a whale finds that one, and a click on open mud finds none" {
  set_time_limit(120s)
  var world = World.new(1)
  first = each(0..3)
  for k in first..first + 8 { _ = world.lower(Species.all[k % 3], plain.center) }
  world.advance(5.1)
  for fall in world.falls {
    expect drawn.rim(fall.whale).all(point => world.fall_at(point)?.id == fall.id)
  }

  rims = world.falls.flat_map(fall => drawn.rim(fall.whale))
  for k in 0..1000 {
    place = vec2(F32(k % 40), F32(k / 40)) * 4
    if world.falls.any(fall => drawn.covers(fall.whale, place)) {
      expect world.fall_at(place) is some(found) and drawn.covers(found.whale, place)
    } else if rims.all(point => (point - place).length() > 4) {
      expect world.fall_at(place) is none
    }
  }
}

test "a full plain refuses another whale, and gains no energy from it" {
  var world = World.new(1)
  while world.lower(:minke, plain.center) {}
  expect world.falls.size == 8 and world.ledger.lowered == 8 * 40_800_000
}

test "a whale smells of hide alone, downstream, and only once it has landed" {
  var world = World.new(1)
  expect world.lower(:humpback, vec2(60, 50))
  world.advance(4.5)
  expect world.plume.cells.all(cell => cell.length() == 0)
  expect world.ledger.in_tissues() == world.ledger.lowered

  world.advance(15)
  expect world.plume.smell(:hide, vec2(90, 55)) > 300
  expect world.plume.smell(:hide, vec2(30, 45)) == 0
  expect world.plume.cells.all(cell => cell.y == 0 and cell.z == 0)
}

test "the rules run at the same rate at any frame rate" {
  for rate in [4, 10, 60, 144] {
    var world = World.new(1)
    for _ in 0..rate * 3 { world.advance(1 / F32(rate)) }
    expect 29 <= world.beats <= 30
  }
}

test "the rules keep up in fast forward on a screen that's just short of 50 Hz" {
  var world = World.new(1)
  for _ in 0..500 { world.advance(5 / 49.6) }
  expect world.beats == 504
}

test "turns to one side never send the current the other way, and all of them count" (
  is_right: Bool,
  pauses: [u8; 12],
) {
  var world = World.new(1)
  (start, angle) = (world.current.heading, F32(pi) / (if is_right { 4 } else { -4 }))
  for pause in pauses {
    world.turn_current_by(angle)
    before = world.current.heading
    world.current.step(F32(pause % 4) / 20)
    expect plain.turn_between(before, world.current.heading) * angle > -0.0001
  }

  world.current.step(6)
  expect (direction(world.current.heading) - direction(start + angle * 12)).length() < 0.001
}

fn diners(world: World, kind: Kind) -> Int { world.ledger.crowd(kind, 0) }

fn alive(world: World, kind: Kind) -> Int {
  world.ledger.animals.count(animal => animal.kind == kind and animal.activity != :gone)
}

test "hagfish, amphipods and worms take their turns, until the whale is all gone" {
  set_time_limit(120s)
  var world = World.new(1)
  expect world.lower(:humpback, vec2(55, 50))
  world.advance(25)
  expect diners(world, :hagfish) > 10 and diners(world, :worm) == 0

  world.advance(55)
  expect diners(world, :hagfish) == 0 and diners(world, :amphipod) > 200

  world.advance(80)
  expect diners(world, :amphipod) == 0 and diners(world, :worm) > 300

  world.advance(500)
  expect world.falls.is_empty() and diners(world, :worm) == 0
  expect world.ledger.in_animals() + world.ledger.spent == 81_600_000 + world.ledger.brought
}

test "only the animals that the smell reaches set out" {
  var world = World.new(1)
  expect world.lower(:humpback, plain.center)
  before = world.population.bodies
  world.advance(25)
  moved = List
    .filled_by(population.usual_number(:hagfish), id => id)
    .filter(id => world.population.bodies[id].at != before[id].at)
  expect moved.size > 10 and moved.all(id => before[id].at.x > 55)
}

test "turning the current away leaves searchers to give up, poorer than if they had waited" {
  var world = World.new(1), waiting = World.new(1)
  expect world.lower(:minke, vec2(25, 50))
  world.advance(22)
  gamblers = List
    .filled_by(population.usual_number(:hagfish), id => id)
    .filter(id => world.ledger.animals[id].activity == :searching)
  world.turn_current(-1.6)
  world.advance(30)
  waiting.advance(52)

  losers = gamblers.filter(id => world.ledger.animals[id].activity == :resting)
  expect losers.size > 0
  expect losers.all(id => world.ledger.animals[id].reserve < waiting.ledger.animals[id].reserve)
}

test "with no whales, animals starve, and strays keep each kind from dying out" {
  set_time_limit(120s)
  var world = World.new(1)
  world.advance(700)
  for kind in Kind.all {
    expect world.population.starved[Int(kind)] > population.usual_number(kind) / 2
    expect alive(world, kind) > population.usual_number(kind) / 2
  }
}

test "an animal only eats with its mouth on the whale" {
  var world = World.new(2)
  expect world.lower(:minke, plain.center)
  world.advance(20)
  var meals = 0
  for _ in 0..400 {
    before = world.ledger.animals
    world.advance(0.1)
    for id, animal in world.ledger.animals {
      if before[id].activity == :gone or animal.reserve <= before[id].reserve { continue }
      expect world.falls[0].is_within(0.6, world.population.bodies[id].at)
      meals += 1
    }
  }

  expect meals > 1000
}

test "the picture's depths never show a layer that the ledger has covered" {
  var world = World.new(3)
  expect world.lower(:minke, vec2(50, 50))
  for _ in 0..100 {
    world.advance(1)
    for id, patch in world.ledger.whales[0].patches {
      depth = world.falls[0].depths.patches[id]
      expect (patch.hide == 0 or depth < 1) and (patch.flesh == 0 or depth < 2)
    }
  }

  expect world.falls[0].depths.mean() > 2
}

test "a resting animal wakes just when its own layer's smell, where it lies, passes its threshold" {
  var world = World.opening(), woken = [0; 3]
  for _ in 0..400 {
    (before, beats) = (world.ledger.animals, world.beats)
    world.advance(0.1)
    for id, animal in world.ledger.animals {
      if world.beats == beats or before[id].activity != :resting or animal.reserve == 0 { continue }
      smell = world.plume.smell(animal.kind.layer, world.population.bodies[id].at)
      expect (animal.activity == :searching) == (smell > before[id].threshold())
      if animal.activity == :searching { woken[Int(animal.kind)] += 1 }
    }
  }

  expect woken.all(count => count > 10)
}

test "a finished whale keeps its room until it has faded from sight, and then frees its place" {
  var world = World.new(1)
  while world.lower(:minke, plain.center) {}
  world.advance(6)
  finished = copy world.falls[3]
  for patch in 0..24 {
    for kind in Kind.all { world.ledger.rot(finished.id, patch, kind.layer, 1_000_000) }
  }

  var last_seen: F32 = 1
  while world.falls.size == 8 and world.time < 30.0 {
    last_seen = world.falls[3].remaining()
    expect not world.lower(:minke, finished.whale.at)
    world.advance(0.1)
  }

  expect world.falls.size == 7 and last_seen < 0.01
  expect world.lower(:minke, finished.whale.at) and world.falls[7].id == finished.id
  expect drawn.lie_apart(world.falls.map(fall => fall.whale))
}

// Changes if any animal's reserves do, or its place by a hundredth of a meter.
fn fingerprint(world: World) -> Int {
  var sum = 0
  for id, animal in world.ledger.animals {
    at = world.population.bodies[id].at * 100
    (x, y) = (at.x.to_int() else panic("it's nowhere"), at.y.to_int() else panic("it's nowhere"))
    for part in [animal.reserve, x, y] { sum = (sum * 31 + part).floor_mod(1_000_000_007) }
  }

  sum
}

// The figures are from the program as it was before it had trips. Only a change to how the animals
// live should change them.
test "keeping accounts changes nothing on the plain" {
  set_time_limit(5m)
  var world = World.opening()
  for minute in 0..10 {
    world.advance(60)
    world.turn_current_by(0.7)
    if minute % 3 == 1 { expect world.lower(:minke, world.promising_place()) }
  }

  expect (fingerprint(world), world.ledger.spent, world.ledger.brought)
    == (525_789_432, 320_246_434, 74_699_340)
}

// ## Taking a whale back

fn rising(world: World) -> List<Species> {
  world.falls.filter(fall => fall.is_rising()).map(fall => fall.whale.species)
}

test "the first screen's whales aren't taken back, and the new one lands as usual" {
  var world = World.opening(), alone = World.opening()
  expect not world.can_take_back() and not world.take_back()
  world.advance(4)
  alone.advance(4)
  expect world.falls == alone.falls and world.ledger == alone.ledger
  expect world.falls[1].has_ever_landed() and world.ledger.lowered == 163_200_000
}

test "a sinking whale goes up from where it was, never lands, and has gone in two seconds" {
  set_time_limit(120s)
  (sunk_for, frame) = (each(F32(0), 2, 4.95), each(F32(0.016), 0.25))
  var world = World.opening()
  expect world.lower(:blue, vec2(100, 22), is_viewers: true) and world.ledger.lowered == 310_080_000
  world.advance(sunk_for)
  (pose, deadline) = (world.falls[2].posed(), world.time + 2.0)
  var height = world.falls[2].height()
  expect world.take_back() and world.ledger.lowered == 163_200_000 and not world.can_take_back()
  expect world.falls[2].height() == height

  while world.falls.get(2) is some(fall) {
    expect not fall.has_ever_landed() and fall.height() >= height and fall.posed() == pose
    height = fall.height()
    world.advance(frame)
    expect world.time < deadline
  }

  // When it was last seen, it was within a frame of the top.
  expect height > 0.999 - frame / 1.5
}

test "whales are taken back newest first, one at a time, and the others land where they were to" {
  var world = World.opening()
  expect world.lower(:minke, vec2(100, 20), is_viewers: true)
  world.advance(1)
  expect world.lower(:humpback, vec2(40, 80), is_viewers: true)
  world.advance(1)

  var thrice = copy world
  expect [thrice.take_back(), thrice.take_back(), thrice.take_back()] == [true, true, false]
  expect rising(thrice) == [:minke, :humpback] and thrice.ledger.lowered == 163_200_000

  expect world.take_back() and rising(world) == [:humpback]
  world.advance(3.1)
  expect world.falls.size == 3 and world.ledger.lowered == 204_000_000
  expect world.falls[2].has_ever_landed() and world.falls[2].whale.at == vec2(100, 20)
}

test "a rising whale keeps its room and its place among the eight until it's out of sight" {
  var world = World.opening()
  while world.lower(:minke, plain.center, is_viewers: true) { world.advance(0.3) }
  sixth = copy world.falls[7]
  expect world.take_back() and world.falls[7].is_rising()
  while world.falls.size == 8 {
    expect not world.lower(:minke, plain.center, is_viewers: true)
    world.advance(0.1)
  }

  expect world.lower(:minke, plain.center, is_viewers: true) and world.ledger.lowered == 408_000_000
  expect world.falls[7].id == sixth.id and not world.falls[7].is_rising()

  var roomy = World.new(1)
  expect roomy.lower(:blue, plain.center, is_viewers: true) and roomy.take_back()
  expect roomy.lower(:minke, plain.center) and drawn.lie_apart(roomy.falls.map(fall => fall.whale))
  roomy.advance(2)
  expect roomy.falls.size == 1 and roomy.fall_at(plain.center) is none
}

test "a whale that's being eaten goes up as it looks, and its diners leave with what they ate" {
  set_time_limit(120s)
  (seconds, kind) = each((F32(25), Kind.hagfish), (F32(80), Kind.amphipod), (F32(160), Kind.worm))
  var world = World.new(1)
  expect world.lower(:humpback, vec2(55, 50), is_viewers: true)
  world.advance(seconds)
  (before, depths) = (copy world.ledger, world.falls[0].depths)
  expect diners(world, kind) > 10 and world.take_back()
  expect world.ledger.lowered == 81_600_000 - before.in_tissues() and world.ledger.in_tissues() == 0
  expect world.ledger.animals == before.animals and world.ledger.spent == before.spent

  world.advance(0.15)
  expect Kind.all.all(other => diners(world, other) == 0)
  expect before.animals.count(animal => animal.activity == :feeding(0))
    <= world.ledger.animals.count(animal => animal.activity is :leaving | :gone)
  world.advance(1)
  expect world.falls[0].depths == depths and world.falls[0].height() > 0.5
  world.advance(0.85)
  expect world.falls.is_empty()

  books = world.ledger
  expect books.in_animals() + books.spent == books.lowered + books.brought
  expect world.plume.cells.all(cell => cell.is_finite())
}

test "a click goes through a rising whale, to the mud or to a whale that lies below" {
  var world = World.new(1)
  expect world.lower(:minke, plain.center) and world.lower(:blue, plain.center, is_viewers: true)
  world.advance(each(F32(2), 6))
  expect world.take_back()
  for _ in 0..3 {
    expect world.fall_at(world.falls[1].whale.at) is none
    expect drawn.rim(world.falls[0].whale).all(point => world.fall_at(point)?.id == 0)
    world.advance(0.5)
  }
}

type Step = viewers(Species) | natural(Species) | press | pass(u8)

// The model is a stack of the viewer's whales, and a list of all those that should stay.
test "however lowering and taking back are mixed, it's like a stack" (steps: [Step; 14]) {
  set_time_limit(5m)
  var world = World.new(1), stack = List<Whale>(), staying = List<Whale>(), taken: Whale? = none
  for step in steps {
    match step {
      :viewers(species) | :natural(species) => {
        if world.lower(species, world.promising_place(), is_viewers: step is :viewers(_)) {
          whale = world.falls[world.falls.size - 1].whale
          staying.push(whale)
          if step is :viewers(_) { stack.push(whale) }
        }
      }
      :press => {
        expect world.take_back() == not stack.is_empty()
        if stack.pop() is some(top) {
          staying.retain(whale => whale != top)
          taken = top
          expect world.last_taken() is not none
        }
      }
      :pass(time) => world.advance(F32(time % 3))
    }

    expect world.falls.filter(fall => not fall.is_rising()).map(fall => fall.whale) == staying
    expect world.can_take_back() == not stack.is_empty()
    if world.last_taken() is some(last) { expect last.whale == taken }
  }
}

// The figures are from the program as it was before a whale could be taken back.
test "if nobody takes a whale back, the viewer's whales and the natural ones go as they always did" {
  set_time_limit(5m)
  var world = World.opening(), nature = Nature()
  expect world.lower(:minke, vec2(100, 20), is_viewers: true)
  for _ in 0..700 {
    nature.act(edit world, 1)
    world.advance(1)
  }

  expect (fingerprint(world), world.ledger.spent, world.whale_count, world.falls.size)
    == (817_544_604, 561_955_637, 9, 6)
}

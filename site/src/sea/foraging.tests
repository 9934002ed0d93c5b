// These watch a busy plain, and judge each beat by what an onlooker could see.
import shading { vec2 }
import ../rules/animal { Activity }
import ../rules/carcass { Carcass, Layer, Patch, PatchId }
import ../rules/kinds { Reserve, Temper }
import ../rules/tally { Tally }
import ./body { Seat }
import ./drawn
import ./whale { Species, Whale }
import ./world { World }
import ./population

// Shows `judge` the world before and after each beat. A minke comes down beside the first two
// whales, and then a blue one upstream of them, so that all three kinds dine at once.
fn watch(beats: Int, judge: fn(World, World)) {
  var world = World.opening()
  for beat in 0..beats {
    if beat == 150 { expect world.lower(:minke, vec2(75, 75)) }
    if beat == 300 { expect world.lower(:blue, vec2(15, 50)) }
    watch_beat(edit world, judge)
  }
}

fn watch_beat(edit world: World, judge: fn(World, World)) {
  before = copy world
  while world.ledger.spent == before.ledger.spent { world.advance(0.1) }
  judge(before, world)
}

// The outermost layer that's left.
fn bared(patch: Patch) -> Layer {
  if patch.hide > 0 { :hide } else if patch.flesh > 0 { :flesh } else { :bone }
}

test "an animal only eats with its mouth over a patch where its own layer is bare" {
  set_time_limit(5m)
  var meals = [0; 3]
  watch(1500, (before, now) => {
    for id, animal in now.ledger.animals {
      was = before.ledger.animals[id]
      if was.activity == :gone or animal.reserve <= was.reserve { continue }
      :feeding(whale) = animal.activity else panic("only diners gain")
      fall =
        now.falls.first_where(fall => fall.id == whale) else panic("it ate a whale that's gone")
      mouth = now.population.bodies[id].at
      expect fall.age >= 5 and drawn.touches(0.6, fall.whale, mouth)

      // A patch may be opened or finished partway through the beat.
      expect drawn.patches_within(0, fall.whale, mouth).any(patch => {
        (first, last) =
          (before.ledger.whales[whale].patches[patch], now.ledger.whales[whale].patches[patch])
        last.left(animal.kind.layer) < first.left(animal.kind.layer)
          and Int(bared(last)) >= Int(animal.kind.layer)
      })

      meals[Int(animal.kind)] += 1
    }
  })

  expect meals.all(count => count > 1000)
}

test "a diner that stays has a seat where there's food" {
  set_time_limit(5m)
  watch(1500, (before, now) => {
    for id, animal in now.ledger.animals {
      :feeding(whale) = animal.activity else continue
      if before.ledger.animals[id].activity != animal.activity { continue }
      seat = now.population.bodies[id].seat else panic("a diner has no seat")

      // A patch may be opened or finished partway through the beat.
      expect before.ledger.whales[whale].patches[seat.patch].left(animal.kind.layer) > 0
      expect Int(bared(now.ledger.whales[whale].patches[seat.patch])) >= Int(animal.kind.layer)
    }
  })
}

test "those that leave a whale swim off, and lie down within a quarter of a minute" {
  set_time_limit(5m)
  var departures = Map<Int, (Vec2, F64)>(), far = [0; 3], near = [0; 3]
  watch(1500, (before, now) => {
    for id, animal in now.ledger.animals {
      (was, at) = (before.ledger.animals[id].activity, now.population.bodies[id].at)
      if was != :leaving and animal.activity == :leaving { departures[id] = (at, now.time) }
      (from, since) = departures.get(id) else continue
      if animal.activity == :leaving { expect now.time - since < 15.0 }
      if was != :leaving or animal.activity != :resting { continue }
      if (at - from).length() > 5 {
        far[Int(animal.kind)] += 1
      } else {
        near[Int(animal.kind)] += 1
      }
    }
  })

  // A few are turned back by the plain's edge.
  for kind in 0..3 { expect far[kind] > 10 and far[kind] > near[kind] * 10 }
}

test "a resting animal glides to a stop in two seconds, and then doesn't stir" {
  set_time_limit(5m)
  var beats_at_rest = List.filled(population.kinds_by_place().size, 0)
  watch(400, (before, now) => {
    for id, animal in now.ledger.animals {
      beats_at_rest[id] = if animal.activity == :resting { beats_at_rest[id] + 1 } else { 0 }
      if beats_at_rest[id] > 20 {
        expect now.population.bodies[id].at == before.population.bodies[id].at
      }
    }
  })

  expect beats_at_rest.count(beats => beats > 20) > 100
}

test "strays only come in while their kind is scarce, and bring just what the books say" {
  set_time_limit(5m)
  var world = World.new(1), strays = 0, gluts = 0

  // There's a famine, and then a feast.
  for beat in 0..4000 {
    if beat == 2500 { expect world.lower(:blue, vec2(40, 50)) }
    watch_beat(edit world, (before, now) => {
      var living = [0; 3], brought = 0
      for animal in before.ledger.animals {
        if animal.reserve > 0 { living[Int(animal.kind)] += 1 }
      }

      for id, animal in now.ledger.animals {
        is_new = before.ledger.animals[id].reserve == 0 and animal.reserve > 0
        if not is_new or not now.population.bodies[id].is_stray { continue }
        expect living[Int(animal.kind)] < population.usual_number(animal.kind)
        brought += animal.reserve
        strays += 1
      }

      expect now.ledger.brought == before.ledger.brought + brought
      gluts += Kind.all.count(kind => living[Int(kind)] > population.usual_number(kind))
    })
  }

  expect strays > 100 and gluts > 100
}

test "the young hatch where a parent is, and are within 10 of its caution" {
  set_time_limit(5m)
  var births = 0
  watch(800, (before, now) => {
    for id, young in now.ledger.animals {
      body = now.population.bodies[id]
      if before.ledger.animals[id].reserve > 0 or young.reserve == 0 or body.is_stray { continue }
      expect List.filled_by(now.ledger.animals.size, k => k).any(parent => {
        parent != id
          and now.population.bodies[parent].at == body.at
          and now.ledger.animals[parent].kind == young.kind
          and (now.ledger.animals[parent].caution - young.caution).abs() <= 10
      })

      births += 1
    }
  })

  expect births > 100
}

// A trip as an onlooker would note it down. `saved` is what resting would have cost.
data Notes { set_out_with: Int, eaten: Int = 0, burned: Int = 0, given: Int = 0, saved: Int = 0 }

// Works out a beat of a trip from the animal's reserves before and after it.
fn Notes.add_beat(edit self, kind: Kind, was: Reserve, now: Reserve, activity: Activity) {
  cost = match activity {
    :gone => was
    :feeding(_) => kind.feeding_cost
    else => kind.swimming_cost
  }

  dowry = if now + cost < was { kind.capacity / 3 } else { 0 }
  @eaten += now + cost + dowry - was
  @burned += cost
  @given += dowry
  @saved += kind.resting_cost
}

test "every account and tally agrees with an onlooker's notes" {
  set_time_limit(5m)
  var world = World.new(4), notes = Map<Int, Notes>(), tallies = [[Tally {}; 2]; 3], dowries = 0
  for beat in 0..3000 {
    if beat % 1400 == 0 { expect world.lower(:minke, vec2(40, 50)) }
    watch_beat(edit world, (before, now) => {
      for id, animal in now.ledger.animals {
        was = before.ledger.animals[id]
        edit tally = tallies[Int(was.kind)][if was.caution < 100 { 0 } else { 1 }]

        // One that dies as it gets up or lies down looks like any other death, so the ledger is
        // asked.
        gets_up = was.activity == :resting and animal.trip?.number != was.trip?.number
        lies_down = animal.activity == :resting or animal.trip?.verdict is some(:paid | :lost)
        if was.activity == :resting and animal.reserve > 0 {
          expect gets_up == (animal.activity == :searching)
        }

        if gets_up {
          notes[id] = Notes { set_out_with: was.reserve }
          tally.set_out += 1
        }

        var noted = notes.get(id) else continue
        trip = animal.trip else panic("a trip has no account")
        if not lies_down {
          noted.add_beat(was.kind, was.reserve, animal.reserve, animal.activity)
        }

        // A diner may starve with its mouth full, which no onlooker could tell.
        unseen = if trip.verdict == :starved { trip.eaten - noted.eaten } else { 0 }
        expect 0 <= unseen <= was.kind.feeding_cost
        expect [trip.set_out_with, trip.eaten - unseen, trip.burned - unseen, trip.given]
          == [noted.set_out_with, noted.eaten, noted.burned, noted.given]

        gain = noted.eaten - noted.burned + noted.saved
        expect trip.gain() == gain
        notes[id] = noted
        if not lies_down and animal.reserve > 0 { continue }
        if not lies_down {
          tally.starved += 1
        } else if gain > 0 {
          tally.paid += 1
        } else {
          tally.lost += 1
        }

        dowries += noted.given
        _ = notes.swap_remove(id)
      }
    })
  }

  for kind in Kind.all {
    for temper in Temper.all {
      tally = tallies[Int(kind)][Int(temper)]
      expect world.ledger.tallies.of(kind, temper) == tally
      expect world.ledger.under_way(kind, temper) == tally.set_out - tally.finished()
      expect tally.paid > 0 and tally.lost > 0
    }
  }

  expect dowries > 0 and tallies.all(pair => pair[0].starved + pair[1].starved > 0)
}

// ## One animal's turn

// A minke in the middle of the plain, which was lowered this many seconds ago.
fn minke_after(seconds: F32) -> Fall {
  var world = World.new(1)
  expect world.lower(:minke, plain.center)
  var fall = world.falls[0]
  fall.step(Carcass.new(Species.minke.bulk), seconds)
  fall
}

// One searcher, and a minke that's bare down to the layer that it eats.
fn laid_for(kind: Kind) -> Ledger {
  var ledger = Ledger.new([kind])
  ledger.lower(0, Species.minke.bulk)
  for patch in 0..24 {
    for layer in Layer.all[..Int(kind.layer)] { ledger.rot(0, patch, layer, 1_000_000) }
  }

  ledger.admit(0, 100, kind.capacity / 2)
  ledger
}

// Gives that animal a turn at the whale's middle.
fn take_turn(edit ledger: Ledger, fall: Fall) {
  var body = Body { at: fall.whale.at, patience: 5 }
  take_turn_in(edit body, edit ledger, fall)
}

// The water is clean.
fn take_turn_in(edit body: Body, edit ledger: Ledger, fall: Fall) {
  var rng = random.new(1)
  (falls, plume) = ([fall], Plume())
  act(
    0,
    edit body,
    edit ledger,
    Surroundings { falls, plume, current: Current.toward(0) },
    edit rng,
  )
}

test "a searcher that's right under a sinking whale can't join it until it has landed" {
  var ledger = laid_for(:hagfish)
  take_turn(edit ledger, minke_after(4.9))
  expect ledger.animals[0].activity == :searching
  take_turn(edit ledger, minke_after(5))
  expect ledger.animals[0].activity == :feeding(0)
}

test "a searcher joins a whale from 5 meters off its flank, and no farther" {
  var ledger = laid_for(:hagfish)
  fall = minke_after(5)
  for (meters, activity) in [(F32(5.1), Activity.searching), (4.9, :feeding(0))] {
    aside = fall.whale.half_width(0.5) + meters / Species.minke.length
    var body = Body { at: fall.whale.to_plain(vec2(0.5, aside)), patience: 5 }
    take_turn_in(edit body, edit ledger, fall)
    expect ledger.animals[0].activity == activity
  }
}

test "a diner of each kind stays while its share repays it, and not a turn longer" {
  (kind, least) = each((Kind.hagfish, 501 * 40), (Kind.amphipod, 111 * 60), (Kind.worm, 11 * 3000))
  var ledger = laid_for(kind)
  fall = minke_after(5)
  take_turn(edit ledger, fall)
  for patch in 1..24 { ledger.rot(0, patch, kind.layer, 1_000_000) }
  ledger.rot(0, 0, kind.layer, ledger.whales[0].patches[0].left(kind.layer) - least)
  take_turn(edit ledger, fall)
  expect ledger.animals[0].activity == :feeding(0)

  ledger.rot(0, 0, kind.layer, 1)
  take_turn(edit ledger, fall)
  expect ledger.animals[0].activity == :leaving
}

// A diner at a whale that's bare down to its layer in just one patch.
fn dining_at_one(patch: PatchId, kind: Kind, species: Species) -> Ledger {
  var ledger = Ledger.new([kind])
  ledger.lower(0, species.bulk)
  for layer in Layer.all[..Int(kind.layer)] { ledger.rot(0, patch, layer, 10_000_000) }
  ledger.admit(0, 100, kind.capacity / 2)
  ledger.arrive(0, 0)
  ledger
}

test "an amphipod whose mouth is on whole hide gets nothing from the open patch beside it" {
  var ledger = dining_at_one(8, :amphipod, :minke)
  fall = minke_after(5)

  // The spine is the border between patches 8 and 9.
  seat = Seat { at: fall.whale.to_plain(vec2(0.37, -0.005)), patch: 8 }
  var body = Body { at: fall.whale.to_plain(vec2(0.37, 0.005)), seat, patience: 5 }
  take_turn_in(edit body, edit ledger, fall)
  expect body.is_seated() and ledger.animals[0].reserve == 30_000

  body.at = seat.at
  take_turn_in(edit body, edit ledger, fall)
  expect ledger.animals[0].reserve == 30_380
}

test "a worm that's let in for the one bare patch at the tail is given a seat there" {
  curl = each(F32(0.5), -0.4593)
  var fall = Fall.new(0, Whale { species: :blue, at: plain.center, tailward: vec2(1, 0), curl })
  var ledger = dining_at_one(23, :worm, :blue), body = Body { at: fall.whale.at }
  fall.step(ledger.whales[0], 5)
  take_turn_in(edit body, edit ledger, fall)
  expect ledger.animals[0].activity == :feeding(0) and body.seat?.patch == 23
}

import random
import shading { direction }
import ../rules/kinds { Kind }
import ./body { Body }
import ./drawn
import ./whale { Species }

fn fall_of(species: Species, curl: F32) -> Fall {
  Fall.new(0, Whale { species, at: vec2(70, 40), tailward: direction(curl * 9), curl })
}

test "each seat is on the whale, and in the patch that its diner will eat" {
  fall = fall_of(each(Species.all), each(F32(-0.7), -0.3, 0.3, 0.7))
  expect fall.trunk_seats.all(seat => drawn.covers(fall.whale, seat.at))

  // A rib's end may stand a little beyond the flank.
  expect fall.bone_seats.all(seat => drawn.touches(0.25, fall.whale, seat.at))
  for seat in fall.trunk_seats + fall.bone_seats {
    expect drawn.patches_within(0.001, fall.whale, seat.at).has(seat.patch)
  }
}

test "every patch has a seat for each layer, however the whale curls" {
  set_time_limit(120s)
  (species, side) = (each(Species.all), each(F32(-1), 1))
  for thousandths in 300..=700 {
    fall = fall_of(species, F32(thousandths) / 1000 * side)
    for layer in Layer.all {
      expect Set.of(fall.seats(layer).map(seat => seat.patch)).size == patch_count
    }
  }
}

test "a diner's glide ends with its mouth over its seat's patch, however near the border" {
  (fall, rate) = (fall_of(:minke, 0.5), each(10, 144))
  for k, seat in fall.trunk_seats + fall.bone_seats {
    var body = Body { at: seat.at + direction(F32(k)), seat }
    for _ in 0..rate * 2 {
      body.move(Kind.all[k % 3], :feeding(0), Vec2.zero(), 1 / F32(rate))
    }

    expect fall.whale.patch_under(body.at) == seat.patch
  }
}

test "a diner is only offered seats where its own layer lies open" (seed: u16) {
  fall = fall_of(:minke, 0.5)
  var carcass = Carcass.new(50), rng = random.new(seed)
  for patch in [4, 7, 10] { _ = carcass.remove(patch, :hide, 1_000_000) }
  _ = carcass.remove(7, :flesh, 1_000_000)

  offered = Layer.all.map(layer => {
    seats = List.filled_by(500, _ => fall.find_seat(layer, fall.whale.at, carcass, edit rng))
    Set.of(seats.filter_map(seat => seat?.patch))
  })

  expect offered[0].size > 10 and not [4, 7, 10].any(patch => offered[0].has(patch))
  expect offered[1] == Set.of([4, 10]) and offered[2] == Set.of([7])
}

test "a patch smells of the layer that lies open, and of no other" {
  var carcass = Carcass.new(100)
  expect reek(carcass.patches[0]) == vec3(350, 0, 0)
  _ = carcass.remove(0, :hide, 700_000)
  expect reek(carcass.patches[0]) == vec3(0, 350, 0)
  _ = carcass.remove(0, :flesh, 1_800_000)
  expect reek(carcass.patches[0]) == vec3(0, 0, 350)
  _ = carcass.remove(0, :bone, 900_000)
  expect reek(carcass.patches[0]) == vec3(0, 0, 0)
}

test "in a beat, microbes take a five-thousandth of each patch's open layer, and no other" {
  var ledger = Ledger.new([]), plume = Plume()
  ledger.lower(0, 50)
  ledger.rot(0, 3, :hide, 350_000)
  fall_of(:minke, 0.5).rot(edit ledger, edit plume)
  for id, patch in ledger.whales[0].patches {
    expect (patch.hide, patch.flesh, patch.bone)
      == (if id == 3 { (0, 899_820, 450_000) } else { (349_930, 900_000, 450_000) })
  }
}

import random
import shading { direction }
import ../rules/carcass { patch_count }
import ../rules/kinds { Kind }
import ./body { Body }
import ./drawn
import ./fall { Fall }
import ./whale { Species }

fn fall_of(species: Species, curl: F32) -> Fall {
  Fall.new(0, Whale { species, at: vec2(70, 40), tailward: direction(curl * 9), curl })
}

test "each seat is on the whale, and in the patch that its diner will eat" {
  fall = fall_of(each(Species.all), each(F32(-0.7), -0.3, 0.3, 0.7))
  expect fall.seats.on_trunk.all(seat => drawn.covers(fall.whale, seat.at))

  // A rib's end may stand a little beyond the flank.
  expect fall.seats.on_bones.all(seat => drawn.touches(0.25, fall.whale, seat.at))
  for seat in fall.seats.on_trunk + fall.seats.on_bones {
    expect drawn.patches_within(0.001, fall.whale, seat.at).has(seat.patch)
  }
}

test "every patch has a seat for each layer, however the whale curls" {
  set_time_limit(120s)
  (species, side) = (each(Species.all), each(F32(-1), 1))
  for thousandths in 300..=700 {
    fall = fall_of(species, F32(thousandths) / 1000 * side)
    for layer in Layer.all {
      expect Set.of(fall.seats.in_layer(layer).map(seat => seat.patch)).size == patch_count
    }
  }
}

test "a diner's glide ends with its mouth over its seat's patch, however near the border" {
  (fall, rate) = (fall_of(:minke, 0.5), each(10, 144))
  for k, seat in fall.seats.on_trunk + fall.seats.on_bones {
    var body = Body { at: seat.at + direction(F32(k)), seat }
    for _ in 0..rate * 2 {
      body.move(Kind.all[k % 3], :feeding(0), Vec2.zero(), 1 / F32(rate))
    }

    expect fall.whale.patch_under(body.at) == seat.patch
  }
}

test "a diner is only offered seats where its own layer lies open" (seed: u16) {
  fall = fall_of(:minke, 0.5)
  var carcass = Carcass.new(50), rng = random.new(seed)
  for patch in [4, 7, 10] { _ = carcass.remove(patch, :hide, 1_000_000) }
  _ = carcass.remove(7, :flesh, 1_000_000)

  offered = Layer.all.map(layer => {
    seats = List.filled_by(500, _ => fall.seats.find(layer, fall.whale.at, carcass, edit rng))
    Set.of(seats.filter_map(seat => seat?.patch))
  })

  expect offered[0].size > 10 and not [4, 7, 10].any(patch => offered[0].has(patch))
  expect offered[1] == Set.of([4, 10]) and offered[2] == Set.of([7])
}

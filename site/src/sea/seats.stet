// The places where diners can eat on a whale, and how a diner picks one.
import random { Rng }
import shading { Vec2, vec2 }
import ../rules/carcass { Carcass, Layer }
import ./body { Seat }
import ./depths { share_left }
import ./plain
import ./skeleton { Bone }
import ./whale { Whale }

pub type Seats { on_trunk: List<Seat>, on_bones: List<Seat> }

pub fn Seats.of(whale: Whale, bones: [Bone]) -> Seats {
  Seats { on_trunk: seats_on_trunk(whale), on_bones: skeleton.seats(whale, bones) }
}

fn seats_on_trunk(whale: Whale) -> List<Seat> {
  List.filled_by(1200, k => {
    // Every patch gets its share of seats, though the trunk ends partway through the last pair.
    spread = shading.random(k)
    x = spread - max(spread - 0.92, 0) * 0.6
    on_body = vec2(x, (shading.random(k + 5000) * 2 - 1) * whale.half_width(x))
    at = whale.to_plain(on_body)

    // Diners face the spine, so their tails fan out around the whale.
    heading = plain.angle_of(whale.nearest_on_spine(at) - at) + shading.random(k + 9000) - 0.5
    Seat { at, patch: whale.patch_under(at), heading }
  })
}

fn Seats.in_layer(self, layer: Layer) -> [Seat] {
  if layer == :bone { @on_bones } else { @on_trunk }
}

// A swimmer glances at a few seats, and picks one that's near and has plenty left. If none of those
// has food, it looks among those that do. A larva doesn't mind how far it drifts, so a garden
// spreads over all of the bare bone.
pub fn Seats.find(self, layer: Layer, from: Vec2, carcass: Carcass, edit rng: Rng) -> Seat? {
  // It's given a seat that has food, whenever there is one.
  claim match result {
    some(seat) => carcass.patches[seat.patch].open(layer) > 0
    none => every seat in @in_layer(layer) { carcass.patches[seat.patch].open(layer) == 0 }
  }

  glances = if layer == :bone { 2 } else { 5 }
  var open = with_food(rng.sample(@in_layer(layer), glances), layer, carcass)
  if open.is_empty() {
    open = rng.sample(with_food(@in_layer(layer), layer, carcass), glances)
  }

  open.min_by(seat => {
    plenty = share_left(carcass.patches[seat.patch], layer) + 0.3
    effort = if layer == :bone { 1 } else { (seat.at - from).length() + 4 }
    effort / plenty
  })
}

fn with_food(seats: [Seat], layer: Layer, carcass: Carcass) -> List<Seat> {
  seats.filter(seat => carcass.patches[seat.patch].open(layer) > 0)
}

// A whale that's been lowered. Its energy is in the ledger, and this is the rest of it.
import random { Rng }
import shading { Vec2, Vec3, saturate, vec2, vec3 }
import ../rules/animal { WhaleId }
import ../rules/carcass { Carcass, Layer, Patch, patch_count }
import ../rules/ledger { Ledger }
import ./plume { Plume }
import ./body { Seat }
import ./whale { Whale, patch_at }

pub const sinking_seconds: F32 = 5.0

// With no diners, the microbes would take this many beats to get through a layer.
const beats_to_rot = 5000

pub type Fall {
  pub readonly id: WhaleId,
  pub readonly whale: Whale,
  pub readonly age: F32 = 0.0,
  seats: List<Seat>,
}

pub fn Fall.new(id: WhaleId, whale: Whale) -> Fall {
  Fall { id, whale, seats: seats_on_trunk(whale) }
}

fn seats_on_trunk(whale: Whale) -> List<Seat> {
  List.filled_by(1200, k => {
    x = 0.01 + shading.random(k) * 0.94
    on_body = vec2(x, (shading.random(k + 5000) * 2 - 1) * whale.half_width(x))
    Seat { at: whale.to_plain(on_body), patch: patch_at(on_body) }
  })
}

// Looks at a few seats at random, and picks the nearest of those where this layer lies open.
pub fn Fall.find_seat(self, layer: Layer, from: Vec2, carcass: Carcass, edit rng: Rng) -> Seat? {
  glanced = List.filled_by(5, _ => @seats[rng.below(@seats.size)])
  glanced
    .filter(seat => carcass.patches[seat.patch].open(layer) > 0)
    .min_by(seat => (seat.at - from).length_squared())
}

// The first test is only a quick way to rule out most places.
pub fn Fall.is_within(self, meters: F32, place: Vec2) -> Bool {
  (place - @whale.at).length() < @whale.species.length * 0.55 + meters
    and @whale.distance_to(place) < meters
}

pub fn Fall.has_landed(self) -> Bool { @age >= sinking_seconds }

// From 1.0 when it comes into sight to 0.0 on the floor.
pub fn Fall.height(self) -> F32 { saturate(1 - @age / sinking_seconds).pow(1.4) }

pub fn Fall.step(edit self, seconds: F32) { @age += seconds }

// For one beat, whatever lies open rots a little, and gives off its smell.
pub fn Fall.rot(self, edit ledger: Ledger, edit plume: Plume) {
  for id in 0..patch_count {
    for layer in Layer.all {
      ledger.rot(@id, id, layer, @whale.species.bulk * layer.richness / beats_to_rot)
    }

    plume.release(@whale.patch_center(id), reek(ledger.whales[@id].patches[id]))
  }
}

// How much of each smell a patch gives off in a beat.
pub fn reek(patch: Patch) -> Vec3 {
  vec3(open_bulk(patch, :hide), open_bulk(patch, :flesh), open_bulk(patch, :bone)) * 3.5
}

fn open_bulk(patch: Patch, layer: Layer) -> F32 { F32(patch.open(layer)) / F32(layer.richness) }

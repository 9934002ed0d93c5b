// A whale that's been lowered. Its energy is in the ledger, and this is the rest of it.
import shading { Vec3, saturate, vec3 }
import ../rules/animal { WhaleId }
import ../rules/carcass { Layer, Patch, patch_count }
import ../rules/ledger { Ledger }
import ./plume { Plume }
import ./whale { Whale }

pub const sinking_seconds: F32 = 5.0

// With no diners, the microbes would take this many beats to get through a layer.
const beats_to_rot = 5000

pub type Fall { pub readonly id: WhaleId, pub readonly whale: Whale, pub readonly age: F32 = 0.0 }

pub fn Fall.new(id: WhaleId, whale: Whale) -> Fall { Fall { id, whale } }

pub fn Fall.has_landed(self) -> Bool { @age >= sinking_seconds }

// From 1.0 when it comes into sight to 0.0 on the floor.
pub fn Fall.height(self) -> F32 { saturate(1 - @age / sinking_seconds).pow(1.4) }

pub fn Fall.step(edit self, seconds: F32) { @age += seconds }

// For one beat, whatever lies open rots a little, and gives off its smell.
pub fn Fall.rot(self, edit ledger: Ledger, edit plume: Plume) {
  for id in 0..patch_count {
    for layer in Layer.all {
      ledger.rot(@id, id, layer, @whale.species.bulk * layer.richness / beats_to_rot)
    }

    plume.release(@whale.patch_center(id), reek(ledger.whales[@id].patches[id]))
  }
}

// How much of each smell a patch gives off in a beat.
pub fn reek(patch: Patch) -> Vec3 {
  vec3(open_bulk(patch, :hide), open_bulk(patch, :flesh), open_bulk(patch, :bone)) * 1.3
}

fn open_bulk(patch: Patch, layer: Layer) -> F32 { F32(patch.open(layer)) / F32(layer.richness) }

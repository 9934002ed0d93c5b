// What the microbes do to a whale, and the smell that it gives off.
import shading { Vec3, vec3 }
import ../rules/animal { WhaleId }
import ../rules/carcass { Layer, Patch, patch_count }
import ../rules/ledger { Ledger, none_grows }
import ./fall { Fall }
import ./plume { Plume }

// With no diners, the microbes would take this many beats to get through a layer.
const beats_to_rot = 5000

// For one beat, whatever lies open rots a little, and gives off its smell.
pub fn rot(fall: Fall, edit ledger: Ledger, edit plume: Plume) {
  claim rots_only(fall.id, old ledger, ledger)

  for id in 0..patch_count {
    for layer in Layer.all {
      ledger.rot(fall.id, id, layer, fall.whale.species.bulk * layer.richness / beats_to_rot)
    }

    plume.release(fall.whale.patch_center(id), reek(ledger.whales[fall.id].patches[id]))
  }
}

// How much of each smell a patch gives off in a beat.
pub fn reek(patch: Patch) -> Vec3 {
  vec3(open_bulk(patch, :hide), open_bulk(patch, :flesh), open_bulk(patch, :bone)) * 3.5
}

fn open_bulk(patch: Patch, layer: Layer) -> F32 { F32(patch.open(layer)) / F32(layer.richness) }

// Skips ahead to when only the bones are left. All the rest is tallied as spent.
pub fn strip(edit fall: Fall, edit ledger: Ledger) {
  claim fall.has_ever_landed()
  claim rots_only(fall.id, old ledger, ledger)

  for id in 0..patch_count {
    invariant rots_only(fall.id, old ledger, ledger)

    for layer in [Layer.hide, :flesh] {
      invariant rots_only(fall.id, old ledger, ledger)

      ledger.rot(fall.id, id, layer, ledger.whales[fall.id].patches[id].left(layer))
    }
  }

  fall.skip_ahead(ledger.whales[fall.id])
}

// ## For the claims

// Whether the other whales and the animals are as they were, and no energy has come in.
spec fn rots_only(whale: WhaleId, before: Ledger, now: Ledger) -> Bool {
  now.animals == before.animals
    and now.lowered == before.lowered
    and now.spent >= before.spent
    and none_grows(before, now)
    and every other, carcass in before.whales { other == whale or now.whales[other] == carcass }
}

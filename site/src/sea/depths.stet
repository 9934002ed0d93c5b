// How far each patch of a whale has been eaten, as the picture shows it. A depth runs from 0.0 to
// 1.0 through the hide, on to 2.0 through the flesh, and to 3.0 through the bone.
import shading { mix, smoothstep }
import ../rules/carcass { Carcass, Layer, Patch, patch_count }

// They follow the ledger smoothly, and so lag a little behind it.
pub type Depths { pub readonly patches: [F32; patch_count] = [0; patch_count] }

// Those of a whole whale.
pub fn Depths.new() -> Depths { Depths {} }

pub fn Depths.follow(edit self, carcass: Carcass, seconds: F32) {
  for id, patch in carcass.patches {
    @patches[id] = mix(@patches[id], depth_of(patch), seconds * 0.7)
  }
}

pub fn Depths.catch_up(edit self, carcass: Carcass) {
  for id, patch in carcass.patches { @patches[id] = depth_of(patch) }
}

pub fn Depths.mean(self) -> F32 { @patches.sum() / patch_count }

// A few scraps don't count.
pub fn Depths.has_meat(self) -> Bool { @mean() < 2.1 }

// Whether most of the bone has gone.
pub fn Depths.is_nearly_finished(self) -> Bool { @mean() > 2.8 }

// This is 1.0 until even the richest patch has next to no bone left, and then fades to 0.0.
pub fn Depths.remaining(self) -> F32 { smoothstep(2.999, 2.95, @patches.min() else 3) }

// The depth jumps when a layer runs out, so that the next one only shows once it's really open.
fn depth_of(patch: Patch) -> F32 {
  if patch.hide > 0 { return 0.8 - share_left(patch, :hide) * 0.8 }
  if patch.flesh > 0 { return 1.85 - share_left(patch, :flesh) * 0.6 }
  3 - share_left(patch, :bone) * 0.75
}

// From 1.0 while the layer is whole to 0.0 once it has gone.
pub fn share_left(patch: Patch, layer: Layer) -> F32 {
  F32(patch.left(layer)) / F32(patch.bulk * layer.richness)
}

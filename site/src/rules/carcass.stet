// The energy in a dead whale. Its body is divided into patches, and each patch has three layers,
// which can only be eaten from the outside in.

// The patches lie in pairs, left and right, from the snout to the flukes.
pub const pair_count = 12
pub const patch_count = pair_count * 2

pub type PatchId = Int where 0 <= it < patch_count
pub type Energy = Int where 0 <= it <= 1_000_000_000

// How large a whale is. Each unit of bulk gives each layer of a patch its `richness` in energy.
pub type Bulk = Int where 0 <= it <= 1000

pub table Layer | richness: Energy {
  hide          | 7_000
  flesh         | 18_000
  bone          | 9_000
}

// A layer stays whole for as long as any of the one above it is left.
pub type Patch {
  pub readonly bulk: Bulk,
  pub readonly hide: Energy,
  pub readonly flesh: Energy,
  pub readonly bone: Energy,
}
  claim @hide == 0 or @flesh == @bulk * Layer.flesh.richness
  claim @hide + @flesh == 0 or @bone == @bulk * Layer.bone.richness

fn Patch.new(bulk: Bulk) -> Patch {
  Patch {
    bulk,
    hide: bulk * Layer.hide.richness,
    flesh: bulk * Layer.flesh.richness,
    bone: bulk * Layer.bone.richness,
  }
}

pub fn Patch.energy(self) -> Int { @hide + @flesh + @bone }

pub fn Patch.left(self, layer: Layer) -> Energy {
  match layer {
    :hide => @hide
    :flesh => @flesh
    :bone => @bone
  }
}

spec fn Patch.is_covered(self, layer: Layer) -> Bool {
  any above: Layer { Int(above) < Int(layer) and @left(above) > 0 }
}

// The energy that a mouth can reach in this layer.
pub fn Patch.open(self, layer: Layer) -> Energy {
  claim result == (if @is_covered(layer) { 0 } else { @left(layer) })

  match layer {
    :hide => @hide
    :flesh => if @hide == 0 { @flesh } else { 0 }
    :bone => if @hide == 0 and @flesh == 0 { @bone } else { 0 }
  }
}

fn Patch.remove(edit self, layer: Layer, wanted: Energy) -> Energy {
  taken = min(wanted, @open(layer))
  match layer {
    :hide => @hide -= taken
    :flesh => @flesh -= taken
    :bone => @bone -= taken
  }

  taken
}

pub type Carcass { pub readonly patches: List<Patch> } where patches.size == patch_count

pub fn Carcass.new(bulk: Bulk) -> Carcass {
  claim every patch in result.patches {
    patch.bulk == bulk and every layer: Layer { patch.left(layer) == bulk * layer.richness }
  }

  Carcass { patches: List.filled(patch_count, Patch.new(bulk)) }
}

pub fn Carcass.energy(self) -> Int {
  claim result == @left(:hide) + @left(:flesh) + @left(:bone)

  @patches.sum(patch => patch.energy())
}

pub fn Carcass.left(self, layer: Layer) -> Int { @patches.sum(patch => patch.left(layer)) }

pub fn Carcass.open(self, layer: Layer) -> Int {
  claim result == @patches.sum(patch => if patch.is_covered(layer) { 0 } else { patch.left(layer) })
  claim 0 <= result <= @energy()

  @patches.sum(patch => patch.open(layer))
}

// Takes as much of `wanted` as lies open in one layer of one patch, and returns how much that was.
pub fn Carcass.remove(edit self, at: PatchId, layer: Layer, wanted: Energy) -> Energy {
  spec before = (old @patches)[at]
  claim result == (if before.is_covered(layer) { 0 } else { min(wanted, before.left(layer)) })
  claim @patches[at].left(layer) == before.left(layer) - result
  claim every other: Layer {
    other == layer or @patches[at].left(other) == before.left(other)
  }

  claim every other in 0..patch_count { other == at or @patches[other] == (old @patches)[other] }
  claim @energy() == old @energy() - result

  @patches[at].remove(layer, wanted)
}

// A whale that's been lowered. Its energy is in the ledger, and this is the rest of it.
import shading { saturate }
import ../rules/animal { WhaleId }
import ./whale { Whale }

pub const sinking_seconds: F32 = 5.0

pub type Fall { pub readonly id: WhaleId, pub readonly whale: Whale, pub readonly age: F32 = 0.0 }

pub fn Fall.new(id: WhaleId, whale: Whale) -> Fall { Fall { id, whale } }

pub fn Fall.has_landed(self) -> Bool { @age >= sinking_seconds }

// From 1.0 when it comes into sight to 0.0 on the floor.
pub fn Fall.height(self) -> F32 { saturate(1 - @age / sinking_seconds).pow(1.4) }

pub fn Fall.step(edit self, seconds: F32) { @age += seconds }

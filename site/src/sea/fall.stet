// A whale that's been lowered, and how it sinks and rises. Its energy is in the ledger.
import shading { Vec2, direction, mix, saturate, sin, smoothstep }
import ../rules/animal { WhaleId }
import ../rules/carcass { Carcass }
import ../rules/ledger { Ledger }
import ./depths { Depths }
import ./outline
import ./seats { Seats }
import ./skeleton { Bone }
import ./whale { Whale }

pub const sinking_seconds: F32 = 5.0
const rising_seconds: F32 = 1.5

// A whale's way back up. `turn` counts the whales that were taken back before it.
pub data Rise { turn: Int, seconds: F32 = 0.0 }

// `number` counts the whales that came before it, and `is_viewers` says if the viewer lowered it.
// `age` is the seconds since it was lowered, and stops if it's taken back before it lands.
pub type Fall {
  pub readonly id: WhaleId,
  pub readonly whale: Whale,
  pub readonly number: Int,
  pub readonly is_viewers: Bool,
  pub readonly rise: Rise? = none,
  pub readonly age: F32 = 0.0,
  pub readonly depths: Depths = Depths(),
  pub readonly bones: List<Bone>,
  pub readonly seats: Seats,
}
  // A whale stays where it was put.
  claim every method { @id == old @id and identical(@whale, old @whale) }
  // Only the viewer's own whales go back up, and only when they're taken back.
  claim every method { @number == old @number and @is_viewers == old @is_viewers }
  claim @is_viewers or @rise is none
  claim every method except [take_back] { @is_rising() == old @is_rising() }

pub fn Fall.new(id: WhaleId, whale: Whale, number: Int = 0, is_viewers: Bool = false) -> Fall {
  bones = skeleton.of(whale)
  Fall { id, whale, number, is_viewers, bones, seats: Seats.of(whale, bones) }
}

// ## Sinking and rising

// It may have left the floor since, which `is_on_floor` tells.
pub fn Fall.has_ever_landed(self) -> Bool { @age >= sinking_seconds }

pub fn Fall.is_rising(self) -> Bool { @rise is not none }

pub fn Fall.is_on_floor(self) -> Bool { @has_ever_landed() and not @is_rising() }

pub fn Fall.can_be_taken_back(self) -> Bool { @is_viewers and @rise is none }

pub fn Fall.take_back(edit self, turn: Int) {
  proved require @can_be_taken_back()

  @rise = Rise { turn }
}

pub fn Fall.step(edit self, carcass: Carcass, seconds: F32) {
  claim if seconds >= 0 and old @has_ever_landed() { @has_ever_landed() }

  // A whale that's taken back on its way down never lands.
  claim if old @is_rising() and not old @has_ever_landed() { not @has_ever_landed() }

  if @has_ever_landed() or not @is_rising() { @age += seconds }

  // It has left the ledger, and goes up looking as it did then.
  if edit @rise is some(rise) {
    rise.seconds += seconds
    return
  }

  @depths.follow(carcass, seconds)
}

// Makes it a whale that has lain on the floor for two minutes, and has this much left.
pub fn Fall.skip_ahead(edit self, carcass: Carcass) {
  @age = 120
  @depths.catch_up(carcass)
}

// ## Where it is, and how it looks

// The first test is only a quick way to rule out most places.
pub fn Fall.is_within(self, meters: F32, place: Vec2) -> Bool {
  (place - @whale.at).length() < @whale.species.length * 0.55 + meters
    and @whale.distance_to(place) < meters
}

// From 1.0 when it comes into sight to 0.0 on the floor.
pub fn Fall.height(self) -> F32 { mix(@height_sunk_to(), 1, @risen()) }

// The height that it has got down to, from which it rises if it's taken back.
fn Fall.height_sunk_to(self) -> F32 { saturate(1 - @age / sinking_seconds).pow(1.4) }

// From 0.0 until it's taken back to 1.0 when it's out of sight.
fn Fall.risen(self) -> F32 { saturate((@rise?.seconds else 0) / rising_seconds) }

// A sinking whale swings slowly round, and its body flexes. A rising one keeps its last pose.
pub fn Fall.posed(self) -> Whale {
  height = @height_sunk_to()
  tailward = @whale.tailward.rotate(direction(height * @whale.curl))
  Whale { ..@whale, tailward, curl: @whale.curl * (1 + sin(height * 7) * 0.6) }
}

// It's nearer to the viewer while it sinks, and so looks larger.
pub fn scale_at(height: F32) -> F32 { 1 / (1 - height * 0.6) }

pub fn opacity_at(height: F32) -> F32 { smoothstep(1, 0.7, height) }

// Roughly how many meters a place is from the whale in the picture, or from the room that it keeps
// on the floor. It's negative on either.
pub fn Fall.distance_in_picture(self, place: Vec2) -> F32 {
  on_floor = outline.distance(@whale, place)
  if opacity_at(@height()) < 0.5 { return on_floor }
  scale = scale_at(@height())
  min(on_floor, outline.distance(@posed(), @whale.at + (place - @whale.at) / scale) * scale)
}

// This is 1.0 until the whale is all but eaten, or well on its way back up, and then fades to 0.0.
pub fn Fall.remaining(self) -> F32 { @depths.remaining() * opacity_at(@risen()) }

// ## For the claims

// Whether one of these falls is that whale, and has ever landed.
pub spec fn is_down(whale: WhaleId, falls: [Fall]) -> Bool {
  any fall in falls { fall.id == whale and fall.has_ever_landed() }
}

// Whether every diner is at a whale that has landed.
pub spec fn has_diners_only_at(falls: [Fall], ledger: Ledger) -> Bool {
  every animal in ledger.animals {
    if animal.activity is :feeding(whale) { is_down(whale, falls) }
  }
}

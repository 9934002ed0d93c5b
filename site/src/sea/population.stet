// The animals' bodies, and their births and deaths. Each body has the same index as its animal in
// the ledger.
import math { tau }
import random { Rng }
import shading { Vec2, vec2 }
import ../rules/carcass { patch_count }
import ../rules/kinds { Caution, Kind }
import ../rules/ledger { AnimalId, Ledger, none_grows }
import ./body { Body }
import ./chance { between }
import ./fall { Fall, has_diners_only_at, is_down }
import ./foraging { Surroundings }
import ./plain
import ./spine { Spine, joint_count }

// The most of each kind that the plain has room for.
table room_for(kind: Kind) -> Size {
  :hagfish  => 120
  :amphipod => 1700
  :worm     => 1800
}

// While there are fewer than this, strays come in from the surrounding dark.
pub table usual_number(kind: Kind) -> Size {
  :hagfish  => 64
  :amphipod => 850
  :worm     => 450
}

// A starved animal's husk lies where it fell for this long, and its place isn't used meanwhile.
pub const husk_seconds: F32 = 20.0

// The kind of each place in the ledger.
pub fn kinds_by_place() -> List<Kind> {
  Kind.all.flat_map(kind => List.filled(room_for(kind), kind))
}

// A run of places in the ledger, which stops just before `end`.
pub data Places { start: AnimalId, end: AnimalId }

pub fn places_of(kind: Kind) -> Places {
  start = Kind.all[..Int(kind)].sum(earlier => room_for(earlier))
  Places { start, end: start + room_for(kind) }
}

// Only the hagfish have spines. They come first, so a hagfish's id is its spine's index too.
expect places_of(:hagfish).start == 0

// `starved` counts the deaths of each kind.
pub type Population {
  pub readonly bodies: List<Body>,
  pub readonly spines: List<Spine>,
  pub readonly starved: [Int; 3] = [0; 3],
}

// Scatters the usual number of each kind over the plain, at rest.
pub fn Population.new(edit ledger: Ledger, edit rng: Rng) -> Population {
  claim result.bodies.size == ledger.animals.size
  claim ledger.whales == (old ledger).whales

  // Nobody is seated.
  claim every id, animal in ledger.animals {
    if animal.activity is :feeding(_) { (old ledger).animals[id].activity == animal.activity }
  }

  vacant = Body { at: Vec2.zero(), since: husk_seconds }
  var population = Population {
    bodies: List.filled(ledger.animals.size, vacant),
    spines: List.filled(room_for(:hagfish), Spine { joints: [Vec2.zero(); joint_count] }),
  }

  for kind in Kind.all {
    for _ in 0..usual_number(kind) { population.admit_stray(kind, edit ledger, edit rng) }
  }

  for id in 0..ledger.animals.size { ledger.rest(id) }
  population
}

pub fn Population.move(edit self, ledger: Ledger, flow: Vec2, seconds: F32) {
  for id, edit body in @bodies {
    animal = ledger.animals[id]
    body.move(animal.kind, animal.activity, flow, seconds)
    if id < @spines.size and animal.activity != :gone {
      @spines[id].follow(body, animal.activity, seconds)
    }
  }
}

pub fn Population.beat(edit self, edit ledger: Ledger, around: Surroundings, edit rng: Rng) {
  proved require @bodies.size == ledger.animals.size
  proved require has_diners_only_at(around.falls, ledger)

  // Only whales that have landed are eaten, and nobody is left sitting at one that's finished.
  claim has_diners_only_at(around.falls, ledger)
  claim every whale, carcass in (old ledger).whales {
    is_down(whale, around.falls) or ledger.whales[whale] == carcass
  }

  claim every animal in ledger.animals {
    if animal.activity is :feeding(whale) { ledger.whales[whale].energy() > 0 }
  }

  claim none_grows(old ledger, ledger)

  // Every living animal takes one turn, and pays for one beat.
  claim every id, before in (old ledger).animals {
    if before.activity != :gone {
      foraging.act(id).calls.size == 1 and Ledger.burn(_, id).calls.size == 1
    }
  }

  // It takes that turn in its own body, and in the sea that was given.
  claim before foraging.act(id, body, _, seen) {
    identical(seen, around)
      and ((old ledger).animals[id].activity == :gone or identical(body, (old @bodies)[id]))
  }

  var living = [0; 3]
  for id in 0..@bodies.size {
    invariant @bodies.size == old @bodies.size and ledger.animals.size == @bodies.size
    invariant every other, before in (old ledger).animals {
      turns = if other < id { 1 } else { 0 }
      if before.activity != :gone {
        foraging.act(other).calls.size == turns
          and Ledger.burn(_, other).calls.size == turns
          and (other < id or ledger.animals[other] == before)
          and (other < id or identical(@bodies[other], (old @bodies)[other]))
      }
    }

    // A diner that has had its turn found food there, and no later bite takes the last of it.
    invariant every other, animal in ledger.animals {
      if other < id and animal.activity is :feeding(whale) { ledger.whales[whale].energy() > 0 }
    }

    if ledger.animals[id].activity == :gone { continue }
    living[Int(ledger.animals[id].kind)] += 1
    foraging.act(id, edit @bodies[id], edit ledger, around, edit rng)
    if ledger.animals[id].can_spawn() { @spawn(id, edit ledger, edit rng) }
    @burn(id, edit ledger)
  }

  for kind in Kind.all {
    missing = usual_number(kind) - living[Int(kind)]
    if rng.below(400) < missing { @admit_stray(kind, edit ledger, edit rng) }
  }
}

fn Population.burn(edit self, id: AnimalId, edit ledger: Ledger) {
  ledger.burn(id)
  if ledger.animals[id].activity == :gone {
    (@bodies[id].since, @bodies[id].seat) = (0, none)
    @starved[Int(ledger.animals[id].kind)] += 1
  }
}

// The young take after their parent, so caution that pays off spreads.
fn Population.spawn(edit self, parent: AnimalId, edit ledger: Ledger, edit rng: Rng) {
  young = @vacancy(ledger.animals[parent].kind, ledger)
  caution: Caution = (ledger.animals[parent].caution + rng.below(21) - 10).clamp(50, 150)
  ledger.spawn(parent, young, caution)
  if young is some(id) { @bodies[id] = new_body(@bodies[parent].at, edit rng) }
}

fn Population.admit_stray(edit self, kind: Kind, edit ledger: Ledger, edit rng: Rng) {
  at = vec2(between(edit rng, 0.02, 0.98), between(edit rng, 0.03, 0.97)) * plain.size
  _ = @admit(kind, at, edit ledger, edit rng)
}

// Brings strays straight to a whale, where they stay if it repays them, and otherwise swim off.
pub fn Population.gather(
  edit self,
  kind: Kind,
  count: Size,
  fall: Fall,
  edit ledger: Ledger,
  edit rng: Rng,
) {
  claim ledger.whales == (old ledger).whales
  claim ledger.animals.size == (old ledger).animals.size and @bodies.size == old @bodies.size
  claim every id, animal in ledger.animals {
    if animal.activity is :feeding(whale) {
      whale == fall.id or (old ledger).animals[id].activity == animal.activity
    }
  }

  for _ in 0..count {
    at = fall.whale.patch_center(rng.below(patch_count))
    id = @admit(kind, at, edit ledger, edit rng) else return
    ledger.arrive(id, fall.id)
    @bodies[id].patience = between(edit rng, 4, 12)
  }
}

fn Population.admit(
  edit self,
  kind: Kind,
  at: Vec2,
  edit ledger: Ledger,
  edit rng: Rng,
) -> AnimalId? {
  id = try @vacancy(kind, ledger)
  ledger.admit(id, 50 + rng.below(101), kind.capacity * (20 + rng.below(60)) / 100)
  @bodies[id] = Body { ..new_body(at, edit rng), is_stray: true }
  id
}

fn Population.vacancy(self, kind: Kind, ledger: Ledger) -> AnimalId? {
  places = places_of(kind)
  for id in places.start..places.end {
    if ledger.animals[id].is_vacant(kind) and @bodies[id].since >= husk_seconds { return id }
  }

  none
}

fn new_body(at: Vec2, edit rng: Rng) -> Body {
  heading = between(edit rng, 0, tau)
  Body { at, heading, aim: heading, quirk: between(edit rng, 0, 1), patience: 2 }
}

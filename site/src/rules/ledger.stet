// All of the energy on the plain, and every way in which it can move. Other modules decide where
// animals swim, but they can only change a Ledger through these methods, so its claims hold
// whatever they do.
import ./animal { Animal, WhaleId, max_whales }
import ./carcass { Bulk, Carcass, Energy, Layer, PatchId }
import ./kinds { Caution, Kind, Reserve, Smell, Temper }
import ./tally { Tallies, counts_only }
import ./trip { Trip }

// An animal's place in the ledger. When it dies, the place is kept for another of its kind.
pub type AnimalId = Size

// Energy comes in as whales that are `lowered`, or is `brought` in the reserves of animals that
// swim in from outside. `lowered` leaves out what has been taken back. `crowds` counts the diners
// of each kind at each whale.
pub type Ledger {
  pub readonly whales: List<Carcass>,
  pub readonly animals: List<Animal>,
  pub readonly lowered: Int = 0,
  pub readonly brought: Int = 0,
  pub readonly spent: Int = 0,
  pub readonly tallies: Tallies = Tallies(),
  crowds: List<[Size; 3]>,
} where whales.size == max_whales and crowds.size == max_whales
  // All of it is still in tissues, in animals, or in the tally of what's been spent.
  claim @lowered + @brought
    == @whales.sum(whale => whale.energy()) + @animals.sum(animal => animal.reserve) + @spent
  claim every whale in 0..max_whales {
    every kind: Kind {
      @crowds[whale][Int(kind)] == @animals.count(animal => animal.is_diner(kind, whale))
    }
  }
  // What's spent never comes back, and energy has just the two ways in.
  claim every method { @spent >= old @spent }
  claim every method except [lower, take_back] { @lowered == old @lowered }
  claim every method except [admit] { @brought == old @brought }
  claim every method except [burn, rot, spawn] { @spent == old @spent }
  // Tissue only goes to a diner's mouth, to the microbes, or back up with its whale.
  claim every method except [lower, take_back, bite, rot] { @whales == old @whales }
  claim every method except [lower] { none_grows(old self, self) }
  // No more is ever taken back than was lowered.
  claim @lowered >= @whales.sum(whale => whale.energy())
  // Each place keeps its kind, and each animal keeps its caution for life.
  claim every method {
    @animals.size == old @animals.size and every id, before in old @animals {
      @animals[id].kind == before.kind
        and (before.activity == :gone or @animals[id].caution == before.caution)
    }
  }
  // Nothing but a smell gets a resting animal up.
  claim every method except [sniff] {
    @animals.size == old @animals.size and every id, before in old @animals {
      before.activity != :resting or @animals[id].activity is :resting | :gone
    }
  }
  // Nothing but reconsidering or starving unseats a diner.
  claim every method except [reconsider, burn] {
    every id, before in old @animals {
      if before.activity is :feeding(_) { @animals[id].activity == before.activity }
    }
  }
  // Nothing but arriving seats one.
  claim every method except [arrive] {
    every id, now in @animals {
      if now.activity is :feeding(_) { (old @animals)[id].activity == now.activity }
    }
  }
  // Every trip is counted once.
  claim every kind: Kind {
    every temper: Temper {
      tally = @tallies.of(kind, temper)
      under_way = @animals.count(animal => animal.is_gambler(kind, temper))
      tally.set_out == under_way + tally.paid + tally.lost + tally.starved
    }
  }
  claim every method except [sniff, rest, burn] { @tallies == old @tallies }
  // The methods that are left out here each say what they do to an account.
  claim every method except [admit, sniff, rest, burn, bite, spawn] {
    every id, before in old @animals { @animals[id].trip == before.trip }
  }

spec data Entry { eaten: Int = 0, burned: Int = 0, given: Int = 0, beats: Int = 0 }

// Whether just this has been added to the account of a trip that was under way. A finished trip's
// account never changes, and an animal that had none still has none.
spec fn enters(entry: Entry, before: Trip?, now: Trip?) -> Bool {
  if before is some(was) and was.is_under_way() {
    now is some(trip)
      and (trip.number, trip.set_out_with) == (was.number, was.set_out_with)
      and (trip.eaten, trip.burned) == (was.eaten + entry.eaten, was.burned + entry.burned)
      and (trip.given, trip.beats) == (was.given + entry.given, was.beats + entry.beats)
  } else {
    now == before
  }
}

// Whether every animal but one is just as it was.
pub spec fn changes_only(id: AnimalId, before: [Animal], now: [Animal]) -> Bool {
  now.size == before.size and every other, animal in before { other == id or now[other] == animal }
}

// Whether no whale has more left than it had.
pub spec fn none_grows(before: Ledger, now: Ledger) -> Bool {
  every whale, carcass in before.whales { now.whales[whale].energy() <= carcass.energy() }
}

// Whether the whales have lost `amount` from one layer of one patch, and nothing else.
pub spec fn loses_only(
  amount: Int,
  whale: WhaleId,
  patch: PatchId,
  layer: Layer,
  before: [Carcass],
  now: [Carcass],
) -> Bool {
  now.size == before.size and every w, carcass in before {
    every p, was in carcass.patches {
      now[w].patches[p].bulk == was.bulk and every l: Layer {
        lost = if w == whale and p == patch and l == layer { amount } else { 0 }
        now[w].patches[p].left(l) == was.left(l) - lost
      }
    }
  }
}

// `places` has the kind of animal that each place is for.
pub fn Ledger.new(places: [Kind]) -> Ledger {
  Ledger {
    whales: List.filled(max_whales, Carcass.new(0)),
    animals: places.map(kind => Animal.unborn(kind)),
    crowds: List.filled(max_whales, [0; 3]),
  }
}

pub fn Ledger.in_tissues(self) -> Int { @whales.sum(whale => whale.energy()) }

pub fn Ledger.in_animals(self) -> Int { @animals.sum(animal => animal.reserve) }

pub fn Ledger.crowd(self, kind: Kind, whale: WhaleId) -> Size {
  claim result
    == @animals.count(animal => animal.kind == kind and animal.activity == :feeding(whale))

  @crowds[whale][Int(kind)]
}

pub fn Ledger.under_way(self, kind: Kind, temper: Temper) -> Size {
  @animals.count(animal => animal.is_gambler(kind, temper))
}

// ## Arrivals

// A whale can only take the place of one that's been finished.
pub fn Ledger.lower(edit self, whale: WhaleId, bulk: Bulk) {
  require @whales[whale].energy() == 0
  claim @whales[whale] == Carcass.new(bulk)
  claim every other, carcass in old @whales { other == whale or @whales[other] == carcass }
  claim @lowered == old @lowered + @whales[whale].energy() and @animals == old @animals

  @whales[whale] = Carcass.new(bulk)
  @lowered += @whales[whale].energy()
}

// Only what's left of a whale goes back up. What has been eaten or has rotted stays on the books.
// Its diners find no share on their next turn, and leave as they would any finished whale.
pub fn Ledger.take_back(edit self, whale: WhaleId) {
  claim @whales[whale].energy() == 0
  claim every other, carcass in old @whales { other == whale or @whales[other] == carcass }
  claim @lowered == old @lowered - (old @whales)[whale].energy() and @animals == old @animals

  @lowered -= @whales[whale].energy()
  @whales[whale] = Carcass.new(0)
}

pub fn Ledger.admit(edit self, id: AnimalId, caution: Caution, reserve: Reserve) {
  require id < @animals.size and @animals[id].activity == :gone
  require 0 < reserve <= @animals[id].kind.capacity
  claim @brought == old @brought + reserve and @animals[id].reserve == reserve
  claim @animals[id].caution == caution and @animals[id].activity == :searching
  claim @animals[id].trip is none and changes_only(id, old @animals, @animals)

  @animals[id].begin(caution, reserve)
  @brought += reserve
}

// ## Waiting and swimming

// A resting animal sets out if, and only if, the smell exceeds its own threshold.
pub fn Ledger.sniff(edit self, id: AnimalId, smell: Smell) {
  require id < @animals.size
  spec before = (old @animals)[id]
  claim if before.activity == :resting {
    is_tempted = smell > kinds.threshold(before.kind, before.caution, before.reserve)
    @animals[id].activity == (if is_tempted { :searching } else { :resting })
  } else {
    @animals[id] == before
  }

  claim @animals[id].reserve == before.reserve and changes_only(id, old @animals, @animals)

  // Getting up begins a trip, with a clean account.
  claim if @animals[id].activity == before.activity {
    @animals[id].trip == before.trip
  } else {
    @animals[id].trip is some(trip)
      and trip.set_out_with == before.reserve
      and (trip.eaten, trip.burned, trip.given, trip.beats) == (0, 0, 0, 0)
      and trip.number != before.trip?.number
  }

  claim counts_only(before, @animals[id], old @tallies, @tallies)

  @tallies.track(edit @animals[id], (edit animal) => animal.sniff(smell))
}

// A swimmer lies down, at no cost. A diner has to leave first.
pub fn Ledger.rest(edit self, id: AnimalId) {
  require id < @animals.size
  spec before = (old @animals)[id]
  claim @animals[id].activity
    == (if before.activity is :searching | :leaving { :resting } else { before.activity })
  claim @animals[id].reserve == before.reserve and changes_only(id, old @animals, @animals)
  claim enters(Entry {}, before.trip, @animals[id].trip)
  claim counts_only(before, @animals[id], old @tallies, @tallies)

  @tallies.track(edit @animals[id], (edit animal) => animal.rest())
}

// Charges an animal for a beat of whatever it's doing. It starves if that takes all that it has.
pub fn Ledger.burn(edit self, id: AnimalId) {
  require id < @animals.size
  spec before = (old @animals)[id]
  claim @animals[id].reserve == max(before.reserve - before.cost(), 0)
  claim @animals[id].activity == (if @animals[id].reserve > 0 { before.activity } else { :gone })
  claim changes_only(id, old @animals, @animals)
  claim enters(Entry { burned: @spent - old @spent, beats: 1 }, before.trip, @animals[id].trip)
  claim counts_only(before, @animals[id], old @tallies, @tallies)

  edit animal = @animals[id]
  if animal.activity is :feeding(whale) and animal.reserve <= animal.cost() {
    @crowds[whale][Int(animal.kind)] -= 1
  }

  @spent += @tallies.track(edit animal, (edit payer) => payer.spend(payer.cost()))
}

// Microbes burn a little of whatever lies open, so the scraps that diners leave don't cover the
// next layer forever.
pub fn Ledger.rot(edit self, whale: WhaleId, patch: PatchId, layer: Layer, amount: Energy) {
  spec rotted = min(amount, (old @whales)[whale].patches[patch].open(layer))
  claim loses_only(rotted, whale, patch, layer, old @whales, @whales)
  claim every other, carcass in old @whales { other == whale or @whales[other] == carcass }
  claim @spent == old @spent + rotted and @animals == old @animals

  @spent += @whales[whale].remove(patch, layer, amount)
}

// ## Feeding

// What each diner of a kind gets in a beat at a whale, if this many more join those that are there.
pub inline fn Ledger.share(self, kind: Kind, whale: WhaleId, joining: Size = 0) -> Reserve {
  kinds.share(kind, @whales[whale].open(kind.layer), @crowd(kind, whale) + joining)
}

// Whether that's more than it costs to stay.
fn Ledger.repays(self, kind: Kind, whale: WhaleId, joining: Size = 0) -> Bool {
  @share(kind, whale, joining) > kind.feeding_cost
}

// A searcher that reaches a whale joins in if a share would repay it, and otherwise turns away.
pub fn Ledger.arrive(edit self, id: AnimalId, whale: WhaleId) {
  require id < @animals.size
  spec before = (old @animals)[id]
  spec open = (old @whales)[whale].open(before.kind.layer)
  claim if before.activity == :searching {
    share = kinds.share(before.kind, open, old @crowd(before.kind, whale) + 1)
    @animals[id].activity
      == (if share > before.kind.feeding_cost { :feeding(whale) } else { :leaving })
  } else {
    @animals[id] == before
  }

  claim @animals[id].reserve == before.reserve and changes_only(id, old @animals, @animals)

  if @animals[id].activity != :searching { return }
  kind = @animals[id].kind
  if @repays(kind, whale, joining: 1) {
    @animals[id].sit_down(whale)
    @crowds[whale][Int(kind)] += 1
  } else {
    @animals[id].leave()
  }
}

// A diner leaves if, and only if, its share no longer repays staying.
pub fn Ledger.reconsider(edit self, id: AnimalId) {
  require id < @animals.size
  spec before = (old @animals)[id]
  claim if before.activity is :feeding(whale) {
    diners = (old @animals).count(animal => animal.is_diner(before.kind, whale))
    share = kinds.share(before.kind, (old @whales)[whale].open(before.kind.layer), diners)
    @animals[id].activity
      == (if share > before.kind.feeding_cost { :feeding(whale) } else { :leaving })
  } else {
    @animals[id] == before
  }

  claim @animals[id].reserve == before.reserve and changes_only(id, old @animals, @animals)

  :feeding(whale) = @animals[id].activity else return
  kind = @animals[id].kind
  if not @repays(kind, whale) {
    @animals[id].leave()
    @crowds[whale][Int(kind)] -= 1
  }
}

// A diner eats its share from one patch, as far as its appetite and the open layer there allow.
pub fn Ledger.bite(edit self, id: AnimalId, patch: PatchId) {
  require id < @animals.size
  spec before = (old @animals)[id]
  claim if before.activity is :feeding(whale) {
    (kind, was) = (before.kind, (old @whales)[whale])
    share = kinds.share(kind, was.open(kind.layer), old @crowd(kind, whale))
    eaten = min(share, min(kind.capacity - before.reserve, was.patches[patch].open(kind.layer)))
    @animals[id].reserve == before.reserve + eaten
      and loses_only(eaten, whale, patch, kind.layer, old @whales, @whales)
  } else {
    @animals[id] == before and @whales == old @whales
  }

  claim changes_only(id, old @animals, @animals)
  claim enters(
    Entry { eaten: @animals[id].reserve - before.reserve },
    before.trip,
    @animals[id].trip,
  )

  :feeding(whale) = @animals[id].activity else return
  kind = @animals[id].kind
  wanted = min(@share(kind, whale), @animals[id].appetite())
  food = @whales[whale].remove(patch, kind.layer, wanted)
  @animals[id].swallow(food)
}

// A parent gives a third of its capacity to one young, which hatches in the vacant place `young`.
// If the plain has no place for it, that energy is spent on eggs that are lost.
pub fn Ledger.spawn(edit self, parent: AnimalId, young: AnimalId?, caution: Caution) {
  require parent < @animals.size and @animals[parent].can_spawn()
  require if young is some(id) {
    id < @animals.size and @animals[id].is_vacant(@animals[parent].kind)
  }

  proved require (caution - @animals[parent].caution).abs() <= 10
  spec before = (old @animals)[parent]
  spec third = before.kind.capacity / 3
  claim @animals[parent].reserve == before.reserve - third
  claim @animals[parent].activity == before.activity
  claim enters(Entry { given: third }, before.trip, @animals[parent].trip)

  // The young take after their parent.
  claim if young is some(id) {
    before.caution - 10 <= @animals[id].caution <= before.caution + 10
  }

  claim if young is some(id) { @animals[id].trip is none }
  claim if young is some(id) {
    hatched = @animals[id]
    hatched.reserve == third and hatched.caution == caution and hatched.activity == :searching
  }

  claim @spent == old @spent + (if young is none { third } else { 0 })
  claim every other, animal in old @animals {
    other == parent or young == other or @animals[other] == animal
  }

  dowry = @animals[parent].kind.capacity / 3
  @animals[parent].give(dowry)
  if young is some(id) { @animals[id].begin(caution, dowry) } else { @spent += dowry }
}

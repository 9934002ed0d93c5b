// One scavenger: what it has in reserve, and what it's doing. Where it is isn't the rules' concern.
import ./kinds { Caution, Kind, Reserve, Smell, Temper }
import ./trip { Trip }

pub const max_whales = 8
pub type WhaleId = Int where 0 <= it < max_whales

// An animal that's `gone` has starved, or hasn't been born yet.
pub type Activity = resting | searching | feeding(WhaleId) | leaving | gone

// `trip` is the one that it's on, or else its last. Its first outing isn't one.
pub type Animal {
  pub readonly kind: Kind,
  pub readonly caution: Caution = 100,
  pub readonly reserve: Reserve = 0,
  pub readonly activity: Activity = :gone,
  pub readonly trip: Trip? = none,
}
  claim @reserve <= @kind.capacity
  claim (@activity == :gone) == (@reserve == 0)
  // A trip lasts until it lies down or starves, and until then the account has its very reserves.
  claim if @trip is some(trip) {
    trip.kind == @kind
      and trip.is_under_way() == (@activity is not :resting | :gone)
      and (trip.verdict is some(:paid | :lost) or trip.reserve == @reserve)
  }
  // Nothing but a smell gets a resting animal up.
  claim every method except [sniff] {
    if old @activity == :resting { @activity is :resting | :gone }
  }

pub fn Animal.unborn(kind: Kind) -> Animal { Animal { kind } }

pub fn Animal.threshold(self) -> Int { kinds.threshold(@kind, @caution, @reserve) }

pub fn Animal.is_diner(self, kind: Kind, whale: WhaleId) -> Bool {
  @kind == kind and @activity == :feeding(whale)
}

pub fn Animal.is_vacant(self, kind: Kind) -> Bool { @kind == kind and @activity == :gone }

pub fn Animal.is_on_trip(self) -> Bool { @trip is some(trip) and trip.is_under_way() }

pub fn Animal.temper(self) -> Temper {
  if @caution < 100 { :bold } else { :wary }
}

pub fn Animal.is_gambler(self, kind: Kind, temper: Temper) -> Bool {
  @kind == kind and @temper() == temper and @is_on_trip()
}

pub fn Animal.can_spawn(self) -> Bool { @reserve == @kind.capacity }

// How much more it can hold.
pub fn Animal.appetite(self) -> Reserve { @kind.capacity - @reserve }

// What a beat of its present activity costs.
pub fn Animal.cost(self) -> Reserve {
  // Nobody lives for free, and nothing is as cheap as waiting.
  claim if @activity == :resting { result == @kind.resting_cost and result > 0 }
  claim if @activity is not :resting | :gone { result > @kind.resting_cost }

  // A diner is charged the very cost that it weighs its share against.
  claim if @activity is :feeding(_) { result == @kind.feeding_cost }

  match @activity {
    :resting => @kind.resting_cost
    :feeding(_) => @kind.feeding_cost
    :searching | :leaving => @kind.swimming_cost
    :gone => 0
  }
}

// A new animal is already on the move, whether it has just hatched or has swum in from outside.
pub fn Animal.begin(edit self, caution: Caution, reserve: Reserve) {
  require @activity == :gone and 0 < reserve <= @kind.capacity

  self = Animal { kind: @kind, caution, reserve, activity: :searching }
}

pub fn Animal.sniff(edit self, smell: Smell) {
  if @activity == :resting and smell > @threshold() {
    @trip = Trip(@kind, (@trip?.number else 0) + 1, @reserve)
    @activity = :searching
  }
}

pub fn Animal.sit_down(edit self, whale: WhaleId) {
  if @activity == :searching { @activity = :feeding(whale) }
}

pub fn Animal.leave(edit self) {
  if @activity is :searching | :feeding(_) { @activity = :leaving }
}

pub fn Animal.rest(edit self) {
  if @activity is not :searching | :leaving { return }
  @activity = :resting
  if edit @trip is some(trip) { trip.lie_down() }
}

pub fn Animal.swallow(edit self, food: Reserve) {
  require @activity is :feeding(_) and food <= @appetite()

  @reserve += food
  if edit @trip is some(trip) { trip.eat(food) }
}

// Pays `wanted` for a beat, or all that's left if that's less, and returns how much it was.
pub fn Animal.spend(edit self, wanted: Reserve) -> Reserve {
  spent = min(wanted, @reserve)
  @reserve -= spent
  if @reserve == 0 { @activity = :gone }
  if edit @trip is some(trip) and trip.is_under_way() { trip.burn(spent) }
  spent
}

pub fn Animal.give(edit self, dowry: Reserve) {
  require dowry < @reserve

  @reserve -= dowry
  if edit @trip is some(trip) and trip.is_under_way() { trip.give(dowry) }
}

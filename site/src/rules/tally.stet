// How the trips of each kind's bold and wary animals have gone.
import ./animal { Animal }
import ./kinds { Kind, Temper }

// Those that are still under way aren't kept here, since they can be counted on the plain.
pub data Tally { set_out: Int = 0, paid: Int = 0, lost: Int = 0, starved: Int = 0 }

pub fn Tally.finished(self) -> Int { @paid + @lost + @starved }

pub type Tallies { groups: [[Tally; 2]; 3] = [[Tally {}; 2]; 3] }

pub fn Tallies.new() -> Tallies { Tallies {} }

pub fn Tallies.of(self, kind: Kind, temper: Temper) -> Tally { @groups[Int(kind)][Int(temper)] }

// Makes a change to an animal, and counts the trip that this begins or ends, if any. It runs for
// every animal in every beat, so it's inlined.
pub inline fn Tallies.track<T>(edit self, edit animal: Animal, change: fn(edit Animal) -> T) -> T {
  was_on_trip = animal.is_on_trip()
  answer = change(edit animal)
  if animal.is_on_trip() != was_on_trip { @count(animal) }
  answer
}

fn Tallies.count(edit self, animal: Animal) {
  trip = animal.trip else panic("only a trip is counted")
  edit tally = @groups[Int(animal.kind)][Int(animal.temper())]
  match trip.verdict {
    none => tally.set_out += 1
    some(:paid) => tally.paid += 1
    some(:lost) => tally.lost += 1
    some(:starved) => tally.starved += 1
  }
}

// Whether the tallies have gained just the start or the end of a trip, if the animal made one in
// going from `was` to `now`, and in its own group.
pub spec fn counts_only(was: Animal, now: Animal, before: Tallies, after: Tallies) -> Bool {
  every kind: Kind {
    every temper: Temper {
      (from, to) = (before.of(kind, temper), after.of(kind, temper))
      is_own = kind == was.kind and (temper == :bold) == (was.caution < 100)
      began = is_own and was.activity == :resting and now.activity == :searching
      ending = if is_own and was.is_on_trip() { now.trip?.verdict } else { none }
      to.set_out == from.set_out + (if began { 1 } else { 0 })
        and to.paid == from.paid + (if ending == :paid { 1 } else { 0 })
        and to.lost == from.lost + (if ending == :lost { 1 } else { 0 })
        and to.starved == from.starved + (if ending == :starved { 1 } else { 0 })
    }
  }
}

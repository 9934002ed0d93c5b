// The three kinds of diner, and the two sums that they live by: when to set out, and when to leave.
import ./carcass { Layer }

// A reserve of energy, or a change to one.
pub type Reserve = Int where 0 <= it <= 1_000_000

// Time in the rules passes in beats. A `mouthful` is the most that an animal can eat in one, and
// each cost is what it burns in one. The higher its `rummaging`, the sooner a kind finds it hard to
// fill its mouth at a crowded or dwindling table.
pub table Kind | layer: Layer | capacity: Reserve | mouthful: Reserve | rummaging: Int
    | resting_cost: Reserve | feeding_cost: Reserve | swimming_cost: Reserve {
  hagfish  | :hide  | 600_000 | 2_800 | 40   | 70 | 500 | 900
  amphipod | :flesh | 60_000  | 380   | 60   | 8  | 110 | 80
  worm     | :bone  | 6_000   | 70    | 3000 | 1  | 10  | 4
}

// The strength of a smell. It's about 2000 just downstream of a whale.
pub type Smell = Int where 0 <= it <= 1_000_000

// Some animals need more convincing than others. The average is 100.
pub type Caution = Int where 50 <= it <= 150

// The bold have less caution than the average.
pub type Temper = bold | wary

// The smell that a resting animal will put up with. A starving one gambles on a trace, and a full
// one waits until the food is close.
pub fn threshold(kind: Kind, caution: Caution, reserve: Reserve) -> Int {
  claim result > 0                                     // Clean water never tempts anyone.
  claim if reserve <= kind.capacity { result < 2000 }  // Nobody lies still just behind a whale.

  percent_full = reserve * 100 / kind.capacity
  caution * (400 + percent_full * percent_full) / 1000
}

pub proof fn hunger_lowers_the_threshold(
  kind: Kind,
  caution: Caution,
  hungry: Reserve,
  fed: Reserve,
) {
  claim if hungry <= fed {
    threshold(kind, caution, hungry) <= threshold(kind, caution, fed)
  }

  claim threshold(kind, caution, 0) * 20 < threshold(kind, caution, kind.capacity)
}

pub proof fn caution_raises_the_threshold(
  kind: Kind,
  bold: Caution,
  wary: Caution,
  reserve: Reserve,
) {
  claim if bold <= wary {
    threshold(kind, bold, reserve) <= threshold(kind, wary, reserve)
  }
}

// What each of `crowd` diners can eat in a beat, when `open` energy lies uncovered in their layer.
pub fn share(kind: Kind, open: Int, crowd: Size) -> Reserve {
  require open >= 0 and crowd > 0
  claim result <= kind.mouthful and result * crowd <= open

  // It's a whole mouthful, or else as much as the crowd can all rummage out.
  claim result * crowd * kind.rummaging <= open
  claim result == kind.mouthful or (result + 1) * crowd * kind.rummaging > open

  min(kind.mouthful, open / crowd / kind.rummaging)
}

// No diner is ever worse off because there's more food, or because another has left.
pub proof fn plenty_never_shrinks_a_share(kind: Kind, less: Int, more: Int, few: Size, many: Size) {
  claim if 0 <= less <= more and 0 < few <= many {
    share(kind, less, many) <= share(kind, more, few)
  }
}

// The figures and the words that the page shows about the world.
import fields
import ../rules/animal { Activity, Animal }
import ../rules/carcass { Layer }
import ../rules/kinds { Kind, Temper }
import ../rules/trip { Verdict }
import ../sea/fall { Fall }
import ../sea/population
import ../sea/world { World }
import ./focus { Focus }
import ./specimen

// Where energy can be.
pub table Store | label: Str {
  hide          | "In hide"
  flesh         | "In flesh"
  bone          | "In bone"
  animals       | "In animals"
  spent         | "Spent"
}

pub data Balance { key store: Store, energy: Int }

// `swimming` counts both those that are searching and those that are leaving.
pub data Census { key kind: Kind, resting: Int, swimming: Int, feeding: Int, starved: Int }

// The trips of one kind's bold or wary animals.
pub data Gamblers {
  kind: Kind,
  temper: Temper,
  set_out: Int,
  under_way: Int,
  paid: Int,
  lost: Int,
  starved: Int,
}

pub Gamblers is fields.Fields

// How many in a hundred of their finished trips paid, to the nearest.
pub fn Gamblers.percent_paid(self) -> Int? {
  finished = @paid + @lost + @starved
  if finished == 0 { none } else { (@paid * 100 + finished / 2) / finished }
}

// `mean_cautions` has one for each kind, which is none if it has no living animals.
pub data Report {
  story: Text,
  balances: List<Balance>,
  lowered: Int,
  brought: Int,
  census: List<Census>,
  gamblers: List<Gamblers>,
  mean_cautions: List<F64?>,
}

pub fn Report.of(world: World, subject: Focus = :nothing) -> Report {
  // The books on the page are the ledger's, and they add up.
  claim result.lowered == world.ledger.lowered and result.brought == world.ledger.brought
  claim result.balances.sum(balance => balance.energy) == result.lowered + result.brought
  claim every layer: Layer {
    row = result.balances[Int(layer)]
    row.store.name == layer.name
      and row.energy == world.ledger.whales.sum(whale => whale.left(layer))
  }

  claim every row in result.balances {
    if row.store == :spent { row.energy == world.ledger.spent }
  }

  claim result.balances.map(row => row.store) == Store.all

  // Every group has its own tally there, and that adds up too.
  claim result.gamblers.size == 6
    and every k, row in result.gamblers { Int(row.kind) == k / 2 and Int(row.temper) == k % 2 }

  claim every row in result.gamblers {
    tally = world.ledger.tallies.of(row.kind, row.temper)
    (row.set_out, row.paid, row.lost, row.starved)
        == (tally.set_out, tally.paid, tally.lost, tally.starved)
      and row.set_out == row.under_way + row.paid + row.lost + row.starved
  }

  Report {
    story: story(world, subject),
    balances: Store.all.map(store => Balance { store, energy: energy_in(store, world) }),
    lowered: world.ledger.lowered,
    brought: world.ledger.brought,
    census: Kind.all.map(kind => census_of(kind, world)),
    gamblers: Kind.all.flat_map(kind => Temper.all.map(temper => gamblers_of(kind, temper, world))),
    mean_cautions: Kind.all.map(kind => mean_caution(kind, world)),
  }
}

fn energy_in(store: Store, world: World) -> Int {
  match store {
    :hide => world.ledger.whales.sum(whale => whale.left(:hide))
    :flesh => world.ledger.whales.sum(whale => whale.left(:flesh))
    :bone => world.ledger.whales.sum(whale => whale.left(:bone))
    :animals => world.ledger.in_animals()
    :spent => world.ledger.spent
  }
}

fn census_of(kind: Kind, world: World) -> Census {
  places = population.places_of(kind)
  animals = world.ledger.animals[places.start..places.end]
  Census {
    kind,
    resting: animals.count(animal => animal.activity == :resting),
    swimming: animals.count(animal => animal.activity is :searching | :leaving),
    feeding: animals.count(animal => animal.activity is :feeding(_)),
    starved: world.population.starved[Int(kind)],
  }
}

fn gamblers_of(kind: Kind, temper: Temper, world: World) -> Gamblers {
  tally = world.ledger.tallies.of(kind, temper)
  Gamblers {
    kind,
    temper,
    set_out: tally.set_out,
    under_way: world.ledger.under_way(kind, temper),
    paid: tally.paid,
    lost: tally.lost,
    starved: tally.starved,
  }
}

fn mean_caution(kind: Kind, world: World) -> F64? {
  var total = 0, living = 0
  for animal in world.ledger.animals {
    if animal.kind == kind and animal.activity != :gone {
      total += animal.caution
      living += 1
    }
  }

  if living == 0 { none } else { F64(total) / F64(living) }
}

pub table plural(kind: Kind) -> Str {
  :hagfish  => "hagfish"
  :amphipod => "amphipods"
  :worm     => "bone worms"
}

// It tells of the followed animal, or else of the whale that's being looked at, or else of the
// last that's going back up, or else of the newest.
fn story(world: World, subject: Focus = :nothing) -> Text {
  if subject is :animal(followed) { return story_of(followed.seen.animal) }
  looked_at: read Fall? = world.falls.first_where(fall => subject is :whale(id) and id == fall.id)
  fall = looked_at
    else world.last_taken()
    else world.falls.last()
    else return "Nothing has fallen for a long time. Everyone waits."
  name = "{fall.whale.species.name} whale"
  if fall.is_rising() { return "The {name} is going back up." }
  if not fall.has_ever_landed() { return "A {name} is coming down." }

  kind = next_diner(fall, world)
  is_attended = world.ledger.crowd(kind, fall.id) > 0
  if not is_attended and kind == :worm and fall.depths.is_nearly_finished() {
    return "The last of the {name} is sinking into the mud."
  }

  if not is_attended {
    return "The {name} is waiting for {plural(kind)}. Turn the current toward some."
  }

  match kind {
    :hagfish => "Hagfish are opening the {name}'s hide."
    :amphipod => "Amphipods are cleaning the flesh from the {name}."
    :worm => "Bone worms are making a red garden of the {name}."
  }
}

fn story_of(animal: Animal) -> Text {
  name = specimen.name(animal.kind, animal.activity).lower_ascii()
  "The {animal.temper().name} {name} {plight(animal.activity, animal.trip?.verdict)}."
}

// The verdict is that of its last trip, if that's over.
table plight(activity: Activity, verdict: Verdict?) -> Str {
  :searching  | _              => "is searching for food"
  :feeding(_) | _              => "is feeding at a whale"
  :leaving    | _              => "is moving on"
  :resting    | some(:paid)    => "rests. Its gamble paid"
  :resting    | some(_)        => "rests. Its gamble was lost"
  :resting    | none           => "is waiting for a smell"
  :gone       | some(:starved) => "has starved on its trip"
  :gone       | _              => "has starved"
}

// The kind whose layer is the outermost that has more than scraps left.
fn next_diner(fall: Fall, world: World) -> Kind {
  carcass = world.ledger.whales[fall.id]
  Kind.all.first_where(
    kind => carcass.left(kind.layer) > fall.whale.species.bulk * kind.layer.richness * 2
  ) else :worm
}

// A note on one animal: what it's doing, and the sum that keeps it doing that.
import shading { Vec2 }
import ../rules/animal { Activity, Animal }
import ../rules/kinds { Kind }
import ../rules/ledger { AnimalId }
import ../sea/foraging
import ../sea/world { World }

// An animal weighs something that it senses against a `limit`, and acts when that's crossed.
pub data Weighing { label: Text, amount: Int, limit_label: Text, limit: Int }

pub data Specimen { animal: Animal, at: Vec2, title: Text, percent_full: Int, weighing: Weighing? }

// The living animal that's nearest to a place, if any is within reach.
pub fn nearest(world: World, place: Vec2, reach: F32) -> AnimalId? {
  var best: AnimalId? = none, shortest = reach
  for id, animal in world.ledger.animals {
    distance = if animal.kind == :hagfish {
      world.population.spines[id].distance_to(place)
    } else {
      (world.population.bodies[id].at - place).length()
    }

    if animal.activity != :gone and distance < shortest { (best, shortest) = (id, distance) }
  }

  best
}

pub fn Specimen.of(world: World, id: AnimalId) -> Specimen {
  (animal, at) = (world.ledger.animals[id], world.population.bodies[id].at)
  Specimen {
    animal,
    at,
    title: "{name(animal.kind, animal.activity)}, {doing(animal.activity)}",
    percent_full: (animal.reserve * 100).ceil_div(animal.kind.capacity),
    weighing: weighing(world, id),
  }
}

fn weighing(world: World, id: AnimalId) -> Weighing? {
  animal = world.ledger.animals[id]
  smell = world.plume.smell(animal.kind.layer, world.population.bodies[id].at)
  match animal.activity {
    :resting => Weighing {
      label: "Smell",
      amount: smell,
      limit_label: "Sets out above",
      limit: animal.threshold(),
    }
    :searching => Weighing {
      label: "Smell",
      amount: smell,
      limit_label: "Loses the trail below",
      limit: foraging.faintest_trail,
    }
    :feeding(whale) => Weighing {
      label: "Its share",
      amount: world.ledger.share(animal.kind, whale),
      limit_label: "Cost of staying",
      limit: animal.cost(),
    }
    :leaving | :gone => none
  }
}

pub table name(kind: Kind, activity: Activity) -> Str {
  :hagfish  | _           => "Hagfish"
  :amphipod | _           => "Amphipod"
  :worm     | :feeding(_) => "Bone worm"
  :worm     | _           => "Worm larva"
}

table doing(activity: Activity) -> Str {
  :resting    => "resting"
  :searching  => "searching"
  :feeding(_) => "feeding"
  :leaving    => "moving on"
  :gone       => "starved"
}

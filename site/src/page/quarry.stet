// The animal that's being followed, as it was last seen.
import shading { Vec2 }
import ../rules/animal { Animal }
import ../rules/ledger { AnimalId }
import ../sea/world { World }
import ./specimen { Specimen }

// Its path has a point for each time that it has gone this many meters.
const stride: F32 = 0.5

// `origin` is where its latest trip began, and `path` is as much of that trip as was followed.
pub type Quarry {
  pub readonly id: AnimalId,
  pub readonly seen: Specimen,
  pub readonly origin: Vec2?,
  pub readonly path: List<Vec2>,
}
  // Once it's seen to have starved, nothing changes, whoever is born into its place.
  claim every method { @id == old @id }
  claim every method { not (old self).has_starved() or identical(self, old self) }

pub fn Quarry.of(world: World, id: AnimalId) -> Quarry {
  seen = Specimen.of(world, id)
  Quarry {
    id,
    seen,
    origin: origin_of(id, world),
    path: if seen.animal.is_on_trip() { [seen.at] } else { [] },
  }
}

pub fn Quarry.has_starved(self) -> Bool { @seen.animal.activity == :gone }

// A starved animal's place stays empty for far longer than a frame can last, so no death is missed.
pub fn Quarry.keep_up(edit self, world: World) {
  claim old @has_starved() or @seen.animal == world.ledger.animals[@id]

  if @has_starved() { return }
  was = replace(edit @seen, Specimen.of(world, @id)).animal
  is_new_trip = @seen.animal.trip?.number != was.trip?.number
  if is_new_trip {
    @origin = origin_of(@id, world)
    @path = [world.population.bodies[@id].set_out_from]
  }

  if is_new_trip or was.is_on_trip() { extend(edit @path, @seen.at) }
}

fn origin_of(id: AnimalId, world: World) -> Vec2? {
  if world.ledger.animals[id].trip is none {
    none
  } else {
    world.population.bodies[id].set_out_from
  }
}

// The last point moves with the animal until it's a stride from the one before.
fn extend(edit path: List<Vec2>, to: Vec2) {
  if path is [.., before, last] and (last - before).length() < stride { _ = path.pop() }
  path.push(to)
}

// The searcher on a trip that's nearest to a place, or else the nearest living animal.
pub fn pick(world: World, place: Vec2) -> AnimalId? {
  is_searching = world.ledger.animals.any(is_on_the_scent)
  List
    .filled_by(world.ledger.animals.size, id => id)
    .filter(id => {
      animal = world.ledger.animals[id]
      if is_searching { is_on_the_scent(animal) } else { animal.activity != :gone }
    })
    .min_by(id => (world.population.bodies[id].at - place).length())
}

fn is_on_the_scent(animal: Animal) -> Bool { animal.activity == :searching and animal.is_on_trip() }

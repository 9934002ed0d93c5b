// Everything on the plain, and how it moves on. None of it needs a GPU.
import random { Rng }
import shading { Vec2, direction, vec2 }
import ../rules/animal { WhaleId, max_whales }
import ../rules/carcass { Carcass }
import ../rules/kinds { Kind }
import ../rules/ledger { Ledger, none_grows }
import ./chance { between }
import ./current { Current }
import ./decay
import ./fall { Fall, has_diners_only_at, is_down }
import ./foraging { Surroundings }
import ./landing
import ./plume { Plume }
import ./population { Population }
import ./tracks { Tracks }
import ./whale { Species }

const beat_seconds: F32 = 0.1

// `falls` runs from the oldest to the newest, and `whale_count` includes those that have gone.
// `taken_count` is how many of them were taken back.
pub type World {
  pub readonly ledger: Ledger,
  pub readonly population: Population,
  pub readonly tracks: Tracks,
  pub readonly falls: List<Fall> = [],
  pub readonly current: Current,
  pub readonly plume: Plume = Plume(),
  pub readonly time: F64 = 0.0,
  pub readonly whale_count: Int = 0,
  taken_count: Int = 0,
  beats: Int = 0,
  rng: Rng,
}
  claim @population.bodies.size == @ledger.animals.size
  // Each whale has its own place in the ledger, and there's no tissue in any other place.
  claim every later in 0..@falls.size {
    every earlier in 0..later { @falls[earlier].id != @falls[later].id }
  }
  claim every id, carcass in @ledger.whales {
    carcass.energy() == 0 or any fall in @falls { fall.id == id }
  }
  // The whales are kept in the order that they came in.
  claim every later in 0..@falls.size {
    @falls[later].number < @whale_count
      and every earlier in 0..later { @falls[earlier].number < @falls[later].number }
  }
  // The books have nothing of a whale that's going back up. Any other is whole until it has landed.
  claim every fall in @falls {
    if fall.is_rising() {
      @ledger.whales[fall.id].energy() == 0
    } else {
      fall.has_ever_landed() or @ledger.whales[fall.id] == Carcass.new(fall.whale.species.bulk)
    }
  }
  // A whale has no diners before it has landed, or after it has gone.
  claim has_diners_only_at(@falls, @ledger)
  // The books are never started afresh, and a whale's energy only comes and goes with the whale.
  claim every method { @ledger.spent >= old @ledger.spent }
  claim every method except [lower, take_back] { @ledger.lowered == old @ledger.lowered }

pub fn World.new(seed: Int) -> World {
  var ledger = Ledger.new(population.kinds_by_place()), rng = random.new(seed)
  animals = Population.new(edit ledger, edit rng)
  World {
    ledger,
    tracks: Tracks(animals.bodies),
    population: animals,
    current: Current.toward(0.15),
    rng,
  }
}

// What the viewer sees first: an old whale's skeleton, which its last swimmers are leaving, and a
// new whale on its way down.
pub fn World.opening() -> World {
  // Neither is the viewer's to take back.
  claim before World.lower(_, _, _, is_viewers) { not is_viewers }

  var world = World.new(1)
  _ = world.lower(:humpback, vec2(108, 58))
  decay.strip(edit world.falls[0], edit world.ledger)
  for (kind, count) in [(Kind.hagfish, 22), (:amphipod, 220), (:worm, 380)] {
    world.population.gather(kind, count, world.falls[0], edit world.ledger, edit world.rng)
  }

  world.advance(8)
  _ = world.lower(:humpback, vec2(50, 44))
  world.advance(1.5)
  world
}

// Of a few clear places, the one with the most resting hagfish downstream of it.
pub fn World.promising_place(edit self) -> Vec2 {
  places = List.filled_by(8, _ => vec2(between(edit @rng, 25, 135), between(edit @rng, 22, 78)))
  clear = places.filter(place => not @falls.any(fall => fall.is_within(20, place)))
  clear.max_by(place => @audience(place)) else places[0]
}

fn World.audience(self, place: Vec2) -> Int {
  hagfish = population.places_of(:hagfish)
  var count = 0
  for id in hagfish.start..hagfish.end {
    way = (@population.bodies[id].at - place).normalize_or_zero()
    is_downstream = way.dot(direction(@current.goal)) > 0.85
    if is_downstream and @ledger.animals[id].activity == :resting { count += 1 }
  }

  count
}

// Lowers a whale as near to `at` as there's room, and returns false if there's none.
pub fn World.lower(edit self, species: Species, at: Vec2, is_viewers: Bool = false) -> Bool {
  claim result or identical(self, old self)  // A refusal adds no energy, and changes nothing else.
  claim if result {
    @falls.size == old @falls.size + 1
      and @falls[@falls.size - 1].whale.species == species
      and @falls[@falls.size - 1].can_be_taken_back() == is_viewers
      and @ledger.lowered == old @ledger.lowered + Carcass.new(species.bulk).energy()
  }

  // The search is given the click and every whale, sinking or bare, and its answer is what lands.
  claim before landing.find(sought, wanted, others) {
    sought == species
      and identical(wanted, at)
      and identical(others, (old @falls).map(fall => fall.whale)[..])
  }

  claim if result {
    any landing.find returned some(whale) { identical(@falls[@falls.size - 1].whale, whale) }
  } else {
    is_full = every id in 0..max_whales {
      any fall in @falls { fall.id == id }
    }

    is_full or landing.find returned none
  }

  id = @vacancy() else return false
  others = @falls.map(fall => fall.whale)
  whale = landing.find(species, at, others, @whale_count * 3) else return false
  @ledger.lower(id, species.bulk)
  @falls.push(Fall.new(id, whale, @whale_count, is_viewers))
  @whale_count += 1
  true
}

pub fn World.can_take_back(self) -> Bool { @falls.any(fall => fall.can_be_taken_back()) }

// Sends the newest of the viewer's whales back up, and returns false if there's none. It keeps its
// room and its place in the ledger until it's out of sight.
pub fn World.take_back(edit self) -> Bool {
  claim result == old @can_take_back()
  claim result or identical(self, old self)

  // Just that one rises, and the books lose just what's left of it.
  claim @falls.size == old @falls.size
  claim if result {
    any k, taken in old @falls {
      taken.is_viewers
        and not taken.is_rising()
        and @falls[k].is_rising()
        and @ledger.lowered == old @ledger.lowered - (old @ledger).whales[taken.id].energy()
        and every j, other in old @falls {
          j == k
            or (identical(@falls[j], other)
              and (other.number < taken.number or not other.is_viewers or other.is_rising()))
        }
    }
  }

  // No whale is moved, none that stays loses anything, and no animal is any the poorer.
  claim every k, was in old @falls {
    identical(@falls[k].whale, was.whale)
      and (@falls[k].is_rising() or @ledger.whales[was.id] == (old @ledger).whales[was.id])
  }

  claim @ledger.animals == old @ledger.animals and @ledger.spent == old @ledger.spent

  newest = @falls.find_last_where(fall => fall.can_be_taken_back()) else return false
  @ledger.take_back(@falls[newest].id)
  @falls[newest].take_back(@taken_count)
  @taken_count += 1
  true
}

// Of the whales that are going back up, the last that was taken.
pub fn World.last_taken(self) -> read Fall? {
  last = try @falls.max_by(fall => fall.rise?.turn else -1)
  if last.is_rising() { last } else { none }
}

fn World.vacancy(self) -> WhaleId? {
  for id in 0..max_whales {
    if not @falls.any(fall => fall.id == id) { return id }
  }

  none
}

// The whale that a click at this place is on, or only just misses. It goes through a rising one.
pub fn World.fall_at(self, place: Vec2) -> read Fall? {
  claim if result is some(found) { not found.is_rising() }

  nearest = try @falls.min_by(fall => (fall.is_rising(), fall.distance_in_picture(place)))
  if not nearest.is_rising() and nearest.distance_in_picture(place) < 1.5 { nearest } else { none }
}

pub fn World.turn_current(edit self, heading: F32) { @current.turn_to(heading) }

pub fn World.turn_current_by(edit self, angle: F32) { @current.turn_by(angle) }

// Things move at every step, however short, and the rules take their turn once a beat.
pub fn World.advance(edit self, seconds: F32) {
  require seconds >= 0
  claim not @is_beat_due()

  steps = (seconds / beat_seconds - 0.01).ceil().to_int_clamped(1, 10_000)
  for step in 0..steps {
    invariant step == 0 or not @is_beat_due()

    @move(seconds / F32(steps))
    while @is_beat_due() { @beat() }
  }
}

fn World.is_beat_due(self) -> Bool { @time >= F64(@beats + 1) * F64(beat_seconds) }

fn World.move(edit self, seconds: F32) {
  require seconds >= 0

  @time += seconds
  @current.step(seconds)
  for edit fall in @falls { fall.step(@ledger.whales[fall.id], seconds) }
  @population.move(@ledger, @current.mean(), seconds)
}

fn World.beat(edit self) {
  claim Population.beat.calls.size == 1

  // The animals are among the world's own whales, and smell the water that's drawn.
  claim any Population.beat(_, _, around) returned _ { identical(around.plume, @plume) }
  claim before Population.beat(_, _, around) { identical(around.falls, (old @falls)[..]) }

  @beats += 1
  for fall in @falls {
    invariant none_grows(old @ledger, @ledger)
    invariant every id, carcass in old @ledger.whales {
      is_down(id, @falls) or @ledger.whales[id] == carcass
    }

    if fall.has_ever_landed() { decay.rot(fall, edit @ledger, edit @plume) }
  }

  @plume.drift(@current, beat_seconds)
  around = Surroundings { falls: @falls, plume: @plume, current: @current }
  @population.beat(edit @ledger, around, edit @rng)
  @tracks.record(@ledger.animals, @population.bodies, F32(@time))
  @falls.retain(fall => @ledger.whales[fall.id].energy() > 0 or fall.remaining() > 0)
}

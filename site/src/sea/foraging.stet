// What an animal does in one beat. The ledger decides whether it sets out, eats or leaves, and this
// tells the ledger what the animal smells and touches, and steers its body.
import math { pi }
import random { Rng }
import shading { Vec2, direction, sin }
import ../rules/animal { WhaleId }
import ../rules/kinds { Kind }
import ../rules/ledger { AnimalId, Ledger, changes_only, loses_only, none_grows }
import ./body { Body }
import ./chance { between }
import ./current { Current }
import ./fall { Fall }
import ./plain
import ./plume { Plume }
import ./seats { Seats }

// A searcher finds food that's this many meters away, and needs its nose no longer.
const reach: F32 = 5.0

// A searcher can follow a smell that's fainter than any that would have woken it.
pub const faintest_trail = 15

pub data Surroundings { falls: [Fall], plume: read Plume, current: Current }

pub fn act(
  id: AnimalId,
  edit body: Body,
  edit ledger: Ledger,
  around: Surroundings,
  edit rng: Rng,
) {
  spec was = (old ledger).animals[id]

  // It wakes just when its own layer's smell, where it lies, exceeds its own threshold.
  claim if was.activity == :resting {
    smell = around.plume.smell(was.kind.layer, (old body).at)
    is_tempted = smell > kinds.threshold(was.kind, was.caution, was.reserve)
    ledger.animals[id].activity == (if is_tempted { :searching } else { :resting })
  }

  // A trip is marked where the animal had been lying, and the mark stays there.
  claim if was.activity == :resting and ledger.animals[id].activity == :searching {
    identical(body.set_out_from, (old body).at)
  } else {
    identical(body.set_out_from, (old body).set_out_from)
  }

  // A diner of any kind leaves just when its share no longer repays staying.
  claim if was.activity is :feeding(whale) {
    open = (old ledger).whales[whale].open(was.kind.layer)
    share = kinds.share(was.kind, open, (old ledger).crowd(was.kind, whale))
    ledger.animals[id].activity
      == (if share > was.kind.feeding_cost { :feeding(whale) } else { :leaving })
  }

  // It only joins a whale that has landed, and that's within its reach.
  claim if ledger.animals[id].activity is :feeding(whale) and was.activity != :feeding(whale) {
    any fall in around.falls {
      fall.id == whale and fall.has_ever_landed() and fall.is_within(reach, (old body).at)
    }
  }

  // It only eats once it's at its seat, and then from the patch that's under its mouth.
  claim (ledger.animals[id].reserve == was.reserve and ledger.whales == (old ledger).whales)
    or any fall in around.falls {
      eaten = ledger.animals[id].reserve - was.reserve
      patch = fall.whale.patch_under((old body).at)
      was.activity == :feeding(fall.id)
        and (old body).is_seated()
        and loses_only(eaten, fall.id, patch, was.kind.layer, (old ledger).whales, ledger.whales)
    }

  // One that stays at a seat with food eats all that it may, unless it's an amphipod moving on.
  claim if was.activity is :feeding(whale) and (old body).seat is some(seat) {
    (kind, carcass) = (was.kind, (old ledger).whales[whale])
    is_dining = ledger.animals[id].activity == was.activity
      and (old body).is_seated()
      and carcass.patches[seat.patch].open(kind.layer) > 0
      and (kind != :amphipod or (old body).patience > 0)
    share = kinds.share(kind, carcass.open(kind.layer), (old ledger).crowd(kind, whale))
    not is_dining or any fall in around.falls {
      open = carcass.patches[fall.whale.patch_under((old body).at)].open(kind.layer)
      fall.id == whale
        and ledger.animals[id].reserve == min(was.reserve + min(share, open), kind.capacity)
    }
  }

  // A seat is on the whale that it's eating, and is given up when it does anything else.
  claim before Seats.find(offered) {
    any fall in around.falls {
      was.activity == :feeding(fall.id) and identical(offered, fall.seats)
    }
  }

  claim ledger.animals[id].activity == was.activity or body.seat is none

  // It never takes the last of a whale, or sits at one that has nothing left.
  claim every whale, carcass in (old ledger).whales {
    carcass.energy() == 0 or ledger.whales[whale].energy() > 0
  }

  claim if ledger.animals[id].activity is :feeding(whale) { ledger.whales[whale].energy() > 0 }
  claim changes_only(id, (old ledger).animals, ledger.animals)
  claim none_grows(old ledger, ledger)

  (kind, before) = (ledger.animals[id].kind, ledger.animals[id].activity)
  match before {
    :resting => ledger.sniff(id, around.plume.smell(kind.layer, body.at))
    :searching => search(id, edit body, edit ledger, around, edit rng)
    :feeding(whale) => feed(id, whale, edit body, edit ledger, around, edit rng)
    :leaving => depart(id, edit body, edit ledger, edit rng)
    :gone => return
  }

  if ledger.animals[id].activity != before {
    (body.since, body.seat, body.patience) = (0, none, between(edit rng, 4, 12))
    if before == :resting { body.set_out_from = body.at }
    if ledger.animals[id].activity == :leaving { turn_away(edit body, around, edit rng) }
  }
}

fn search(id: AnimalId, edit body: Body, edit ledger: Ledger, around: Surroundings, edit rng: Rng) {
  kind = ledger.animals[id].kind
  if food_within_reach(kind, body.at, ledger, around.falls) is some(whale) {
    ledger.arrive(id, whale)
  } else if around.plume.smell(kind.layer, body.at) >= faintest_trail {
    body.aim = up_the_trail(kind, body.at, around) + between(edit rng, -0.5, 0.5)
    body.patience = max(body.patience, 4 + body.quirk * 5)
  } else if body.patience > 0 {
    // It has lost the trail, and casts from side to side across the current to find it again.
    body.aim = around.current.heading + pi + sin(body.age * 0.9 + body.quirk * 40) * 1.9
  } else {
    ledger.rest(id)
  }
}

fn food_within_reach(kind: Kind, at: Vec2, ledger: Ledger, falls: [Fall]) -> WhaleId? {
  found = try falls.first_where(fall => {
    fall.has_ever_landed()
      and fall.is_within(reach, at)
      and ledger.whales[fall.id].open(kind.layer) > 0
  })

  found.id
}

// Upstream, and toward the side where the smell is stronger.
fn up_the_trail(kind: Kind, at: Vec2, around: Surroundings) -> F32 {
  upstream = plain.angle_of(around.current.at(at)) + pi
  aside = direction(upstream).perpendicular() * 3
  right = around.plume.smell(kind.layer, at + aside)
  left = around.plume.smell(kind.layer, at - aside)
  upstream + F32(right - left) / F32(right + left + 1) * 1.5
}

fn feed(
  id: AnimalId,
  whale: WhaleId,
  edit body: Body,
  edit ledger: Ledger,
  around: Surroundings,
  edit rng: Rng,
) {
  ledger.reconsider(id)
  kind = ledger.animals[id].kind
  fall = around.falls.first_where(fall => fall.id == whale) else panic("a diner's whale is there")
  has_food =
    body.seat is some(seat) and ledger.whales[whale].patches[seat.patch].open(kind.layer) > 0

  // Amphipods never keep to one spot for long.
  if not has_food or (kind == :amphipod and body.patience <= 0) {
    body.seat = fall.seats.find(kind.layer, body.at, ledger.whales[whale], edit rng)
    body.patience = between(edit rng, 1.5, 6)
  } else if body.is_seated() {
    ledger.bite(id, fall.whale.patch_under(body.at))
  }
}

fn turn_away(edit body: Body, around: Surroundings, edit rng: Rng) {
  at = body.at
  nearest = around.falls.min_by(fall => fall.whale.distance_to(at)) else return
  outward = (at - nearest.whale.nearest_on_spine(at)).normalize_or_zero()
    + (at - nearest.whale.at).normalize_or_zero()
  body.aim = plain.angle_of(outward) + between(edit rng, -1, 1) + between(edit rng, -1.4, 1.4)
}

fn depart(id: AnimalId, edit body: Body, edit ledger: Ledger, edit rng: Rng) {
  body.aim += between(edit rng, -0.09, 0.09)
  if plain.keep_inside(body.at, 4) != body.at {
    body.aim = plain.angle_of(plain.center - body.at) + (body.quirk - 0.5) * 2
  }

  if body.patience <= 0 { ledger.rest(id) }
}

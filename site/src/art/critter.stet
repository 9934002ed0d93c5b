// What the shaders need to know about an animal of any kind.
import shading { Rgb, Vec2, exp, rgb, saturate, smoothstep }
import ../rules/animal { Animal }
import ../rules/kinds { Kind }
import ../sea/body { Body }
import ../sea/population { husk_seconds }
import ../sea/world { World }
import ./light { Light }

// `fullness` is its reserve, from 0.0 to 1.0. `excitement` is 0.0 at rest, and flares above 1.0 for
// a moment when a smell wakes it. `pallor` rises to 1.0 once it has starved.
pub data Critter {
  at: Vec2,
  heading: F32,
  quirk: F32,
  growth: F32,
  settled: F32,
  rooted: F32,
  fullness: F32,
  excitement: F32,
  pallor: F32,
  opacity: F32,
}

pub fn Critter.of(animal: Animal, body: Body) -> Critter {
  is_gone = animal.activity == :gone
  Critter {
    at: body.at,
    heading: body.heading,
    quirk: body.quirk,
    growth: body.growth(),
    settled: body.settled,
    rooted: body.rooted,
    fullness: F32(animal.reserve) / F32(animal.kind.capacity),
    excitement: excitement(animal, body),
    pallor: if is_gone { saturate(body.since / 2) } else { 0 },
    opacity: if is_gone {
      smoothstep(husk_seconds, 4, body.since)
    } else {
      saturate(body.age / 1.5)
    },
  }
}

fn excitement(animal: Animal, body: Body) -> F32 {
  match animal.activity {
    :searching => 1 + exp(body.since * -2) * 2.5
    :feeding(_) => 0.7
    :leaving => 0.6
    :resting => 0.6 * (1 - body.settled)
    :gone => 0
  }
}

// Whether a place in the ledger has an animal to draw, or the husk of one.
pub fn is_visible(animal: Animal, body: Body) -> Bool {
  animal.activity != :gone or body.since < husk_seconds
}

pub fn all(kind: Kind, world: World) -> List<Critter> {
  var found = List<Critter>()
  places = population.places_of(kind)
  for id in places.start..places.end {
    (animal, body) = (world.ledger.animals[id], world.population.bodies[id])
    if is_visible(animal, body) { found.push(Critter.of(animal, body)) }
  }

  found
}

// An animal on the move is shown brighter than the dark would allow, so that it can be followed.
pub fn Critter.lit(self, color: Rgb, light: Light) -> Rgb {
  glow = rgb(0.3, 0.27, 0.25) * (0.35 + @excitement) * (1 - @pallor)
  color.mix(rgb(0.6, 0.62, 0.6), @pallor) * (light.at(@at) * 0.75 + glow)
}

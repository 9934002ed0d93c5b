// What's shown of the animal that's being followed: its card, a ring around it, and its trip.
import shading { Vec2 }
import ../rules/animal { Animal }
import ../rules/trip { Trip }
import ../sea/plain
import ./camera { Camera }
import ./magnifier { Vitals }
import ./quarry { Quarry }
import ./specimen { Specimen }

pub view Trail(quarry: Quarry, lens: Camera) {
  (here, corner) = (lens.pixel_over(quarry.seen.at), lens.pixel_over(Vec2.zero()))
  scale = (lens.pixel_over(plain.size) - corner).x / plain.size.x

  <svg class="overlay trail of-{quarry.seen.animal.kind.name}" aria-hidden="true">
    <g transform="translate({corner.x} {corner.y}) scale({scale})"><Line path={quarry.path}/></g>
    if quarry.origin is some(origin) {
      mark = lens.pixel_over(origin)
      <path class="origin" d="M0,-8 8,0 0,8 -8,0Z" transform="translate({mark.x} {mark.y})"/>
    }
    <circle class="ring" cx={here.x} cy={here.y} r="14"/>
  </svg>
}

// It's in meters, so it needn't be written out again when only the view moves.
view Line(path: List<Vec2>) {
  live points = path.map(point => "{point.x.to_fixed(2)},{point.y.to_fixed(2)}").join(" ")

  <polyline class="path" points={@points}/>
}

pub view FollowedCard(seen: Specimen) {
  animal = seen.animal

  <section class="followed glass of-{animal.kind.name}" aria-label="The followed animal">
    <div>
      <Vitals found={seen}/>
      <p>"Caution"<span>"{animal.caution}, {animal.temper().name}"</span></p>
    </div>
    <div class="account">
      if animal.trip is some(trip) { <Account trip={trip}/> } else { {lack_of_trips(animal)} }
    </div>
  </section>
}

fn lack_of_trips(animal: Animal) -> Str {
  match animal.activity {
    :resting => "It has made no trip yet."
    :gone => "It never made a trip."
    else => "It has made no trip yet. A first outing isn't one."
  }
}

view Account(trip: Trip) {
  if trip.verdict is some(verdict) {
    <strong class="verdict-{verdict.name}">"Last trip: {verdict.name}"</strong>
  } else {
    <strong>"This trip"</strong>
  }
  <Entry label="Set out with" amount={trip.set_out_with}/>
  <Entry label="Eaten" amount={trip.eaten}/>
  <Entry label="Burned" amount={trip.burned}/>
  <Entry label="Given to young" amount={trip.given}/>
  <Entry
    label={if trip.is_under_way() { "Reserves now" } else { "Ended with" }}
    amount={trip.reserve}
  />
  <Entry label="Rest would cost" amount={trip.cost_of_resting()} class="aside"/>
  <Entry
    label={if trip.is_under_way() { "Gain so far" } else { "Gain" }}
    amount={trip.gain()}
    class="gain"
  />
}

view Entry(label: Str, amount: Int, ...p) {<p ...>{label}<span>{amount.with_commas()}</span></p>}

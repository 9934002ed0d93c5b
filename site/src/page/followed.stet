// What's shown of the animal that's being followed: its card, and a ring around it.
import ../rules/animal { Animal }
import ../rules/trip { Trip }
import ./camera { Camera }
import ./magnifier { Vitals }
import ./quarry { Quarry }
import ./specimen { Specimen }

pub view Trail(quarry: Quarry, lens: Camera) {
  here = lens.pixel_over(quarry.seen.at)

  <svg class="overlay trail of-{quarry.seen.animal.kind.name}" aria-hidden="true">
    <circle class="ring" cx={here.x} cy={here.y} r="14"/>
  </svg>
}

pub view FollowedCard(seen: Specimen) {
  animal = seen.animal

  <section class="followed glass of-{animal.kind.name}" aria-label="The followed animal">
    <div>
      <Vitals found={seen}/>
      <p>"Caution"<span>"{animal.caution}, {animal.temper().name}"</span></p>
    </div>
    <div class="account">
      if animal.trip is some(trip) { <Account trip={trip}/> } else { {lack_of_trips(animal)} }
    </div>
  </section>
}

fn lack_of_trips(animal: Animal) -> Str {
  match animal.activity {
    :resting => "It has made no trip yet."
    :gone => "It never made a trip."
    else => "It has made no trip yet. A first outing isn't one."
  }
}

view Account(trip: Trip) {
  if trip.verdict is some(verdict) {
    <strong class="verdict-{verdict.name}">"Last trip: {verdict.name}"</strong>
  } else {
    <strong>"This trip"</strong>
  }
  <Entry label="Set out with" amount={trip.set_out_with}/>
  <Entry label="Eaten" amount={trip.eaten}/>
  <Entry label="Burned" amount={trip.burned}/>
  <Entry label="Given to young" amount={trip.given}/>
  <Entry
    label={if trip.is_under_way() { "Reserves now" } else { "Ended with" }}
    amount={trip.reserve}
  />
  <Entry label="Rest would cost" amount={trip.cost_of_resting()} class="aside"/>
  <Entry
    label={if trip.is_under_way() { "Gain so far" } else { "Gain" }}
    amount={trip.gain()}
    class="gain"
  />
}

view Entry(label: Str, amount: Int, ...p) {<p ...>{label}<span>{amount.with_commas()}</span></p>}

// Rest the pointer on an animal, and a card follows it for a while.
import shading { Vec2, vec2 }
import ../rules/ledger { AnimalId }
import ../sea/world { World }
import ./camera { Camera }
import ./specimen { Specimen, Weighing }

// In pixels.
const reach: F32 = 12.0

// The card appears once the pointer has been still for a moment, and goes in the end even if it's
// never moved again.
const delay_seconds: F32 = 0.35
const lifetime_seconds: F32 = 45.0

data Gaze { pixel: Vec2, is_pressed: Bool = false, seconds: F32 = 0.0, subject: AnimalId? = none }

// `is_left` and `is_above` keep the card inside the window.
data Card { id: AnimalId, specimen: Specimen, pixel: Vec2, is_left: Bool, is_above: Bool }

var gaze: Gaze? = none
var card: Card? = none

// A hand's tremor doesn't count as a move.
pub fn point_at(pixel: Vec2) {
  if @gaze is some(held) and (held.pixel - pixel).length() < 4 { return }
  @gaze = Gaze { pixel }
}

// A press takes hold of the animal that it comes down on, which may swim off before the card shows.
pub fn press_at(pixel: Vec2) { @gaze = Gaze { pixel, is_pressed: true } }

pub fn put_away() { @gaze = none }

// The animal whose card is showing.
pub fn carded() -> AnimalId? { @card?.id }

// The `followed` animal has a card of its own.
pub fn update(world: World, lens: Camera, seconds: F32, followed: AnimalId?) {
  @card = none
  if edit @gaze is some(held) {
    held.linger(world, lens, seconds)
    if held.seconds >= delay_seconds and held.subject != followed {
      @card = held.subject.map(id => card_for(id, world, lens))
    }
  }
}

fn Gaze.linger(edit self, world: World, lens: Camera, seconds: F32) {
  is_due = (@is_pressed and @seconds == 0) or @seconds < delay_seconds <= @seconds + seconds
  if is_due and @subject is none {
    place = lens.place_under(@pixel)
    @subject = specimen.nearest(world, place, lens.place_under(@pixel + vec2(reach, 0)).x - place.x)
  }

  @seconds += seconds

  // The card lets go of a starved animal before another is born into its place.
  id = @subject else return
  is_mourned = world.ledger.animals[id].activity == :gone and world.population.bodies[id].since > 5
  if is_mourned or @seconds > lifetime_seconds { @subject = none }
}

fn card_for(id: AnimalId, world: World, lens: Camera) -> Card {
  found = Specimen.of(world, id)
  middle = lens.shown().top_left + lens.shown().size / 2
  Card {
    id,
    specimen: found,
    pixel: lens.pixel_over(found.at),
    is_left: found.at.x > middle.x,
    is_above: found.at.y > middle.y,
  }
}

pub view Magnifier() {
  shown = @card else return
  found = shown.specimen

  <div
    class="magnifier of-{found.animal.kind.name}"
    style.left="{shown.pixel.x}px"
    style.top="{shown.pixel.y}px"
  >
    <div class="note" class.left={shown.is_left} class.above={shown.is_above}>
      <Vitals found={found}/>
    </div>
  </div>
}

pub view Vitals(found: Specimen) {
  <strong>{found.title}</strong>
  <p>"Reserves"<span>"{found.percent_full}%"</span></p>
  <div class="gauge"><div style.width="{found.percent_full}%"></div></div>
  if found.weighing is some(weighing) { <Scales weighing={weighing}/> }
}

// A gauge with a notch at the limit.
view Scales(weighing: Weighing) {
  full = max(weighing.amount, weighing.limit * 2)

  <p>{weighing.label}<span>{weighing.amount.with_commas()}</span></p>
  <div class="gauge">
    <div style.width="{weighing.amount * 100 / full}%"></div>
    <div class="notch" style.left="{weighing.limit * 100 / full}%"></div>
  </div>
  <p>{weighing.limit_label}<span>{weighing.limit.with_commas()}</span></p>
}

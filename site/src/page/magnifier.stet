// Rest the pointer on an animal, and a card follows it for a while.
import browser
import shading { Vec2, vec2 }
import widgets/floating
import ../rules/ledger { AnimalId }
import ../sea/world { World }
import ./camera { Camera }
import ./card_spot { Spot, card_width }
import ./focus { Focus }
import ./specimen { Specimen, Weighing }

// In pixels.
const reach: F32 = 12.0

// The card appears once the pointer has been still for a moment, and goes in the end even if it's
// never moved again.
const delay_seconds: F32 = 0.35
const lifetime_seconds: F32 = 45.0

data Gaze { pixel: Vec2, is_pressed: Bool = false, seconds: F32 = 0.0, subject: AnimalId? = none }

// The animal's head is at `pixel`.
data Card { id: AnimalId, specimen: Specimen, pixel: Vec2, spot: Spot }

var gaze: Gaze? = none
var card: Card? = none

// A hand's tremor doesn't count as a move.
pub fn point_at(pixel: Vec2) {
  if @gaze is some(held) and (held.pixel - pixel).length() < 4 { return }
  @gaze = Gaze { pixel }
}

// A press takes hold of the animal that it comes down on, which may swim off before the card shows.
pub fn press_at(pixel: Vec2) { @gaze = Gaze { pixel, is_pressed: true } }

pub fn put_away() { @gaze = none }

// The animal whose card is showing.
pub fn carded() -> AnimalId? { @card?.id }

// A followed animal has a card of its own.
pub fn update(world: World, lens: Camera, seconds: F32, watched: Focus) {
  @card = none
  if edit @gaze is some(held) {
    held.linger(world, lens, seconds)
    if held.seconds >= delay_seconds and held.subject != watched.living_quarry() {
      @card = held.subject.map(id => card_for(id, world, lens, watched))
    }
  }
}

fn Gaze.linger(edit self, world: World, lens: Camera, seconds: F32) {
  is_due = (@is_pressed and @seconds == 0) or @seconds < delay_seconds <= @seconds + seconds
  if is_due and @subject is none {
    place = lens.place_under(@pixel)
    @subject = specimen.nearest(world, place, lens.place_under(@pixel + vec2(reach, 0)).x - place.x)
  }

  @seconds += seconds

  // The card lets go of a starved animal before another is born into its place.
  id = @subject else return
  is_mourned = world.ledger.animals[id].activity == :gone and world.population.bodies[id].since > 5
  if is_mourned or @seconds > lifetime_seconds { @subject = none }
}

fn card_for(id: AnimalId, world: World, lens: Camera, watched: Focus) -> Card {
  found = Specimen.of(world, id)
  pixel = lens.pixel_over(found.at)
  body = if found.animal.kind == :hagfish {
    world.population.spines[id].joints[..].map(joint => lens.pixel_over(joint))
  } else {
    []
  }

  Card { id, specimen: found, pixel, spot: Spot.beside(pixel, body, lens, watched.is_following()) }
}

pub view Magnifier() {
  // The last popover to open is on top, so the card opens afresh after a notice or a tooltip.
  var popovers_opened = 0

  fn count_popover(event: ToggleEvent) {
    toggled = event.target?.as<Element>() else return
    if toggled.matches(":popover-open:not(.magnifier *)") { @popovers_opened += 1 }
  }

  shown = @card else return
  found = shown.specimen

  <div
    class="magnifier of-{found.animal.kind.name}"
    style.left="{shown.pixel.x}px"
    style.top="{shown.pixel.y}px"
    on.mount={document.on_toggle(event => count_popover(event), capture: true)}
  >
    <floating.Panel
      key={@popovers_opened}
      id="note"
      anchor={:point(F64(shown.spot.anchor.x), F64(shown.spot.anchor.y))}
      placement={shown.spot.placement}
    >
      <div class="note" style.width="{card_width}px"><Vitals found={found}/></div>
    </floating.Panel>
  </div>
}

pub view Vitals(found: Specimen) {
  <strong>{found.title}</strong>
  <p>"Reserves"<span>"{found.percent_full}%"</span></p>
  <div class="gauge"><div style.width="{found.percent_full}%"></div></div>
  if found.weighing is some(weighing) { <Scales weighing={weighing}/> }
}

// A gauge with a notch at the limit.
view Scales(weighing: Weighing) {
  full = max(weighing.amount, weighing.limit * 2)

  <p>{weighing.label}<span>{weighing.amount.with_commas()}</span></p>
  <div class="gauge">
    <div style.width="{weighing.amount * 100 / full}%"></div>
    <div class="notch" style.left="{weighing.limit * 100 / full}%"></div>
  </div>
  <p>{weighing.limit_label}<span>{weighing.limit.with_commas()}</span></p>
}

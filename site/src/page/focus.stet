// What the viewer is looking at, and how the camera keeps to it. It only ever reads the world.
import ../rules/animal { WhaleId }
import ../rules/ledger { AnimalId }
import ../sea/fall { Fall }
import ../sea/world { World }
import ./camera { Camera }
import ./quarry { Quarry }

// The view of a followed animal is this many meters across.
const following_span: F32 = 30.0

pub type Focus = nothing | whale(WhaleId) | animal(Quarry)

pub fn Focus.is_following(self) -> Bool { self is :animal(_) }

// The animal that's followed, unless it has starved and given up its place.
pub fn Focus.living_quarry(self) -> AnimalId? {
  if self is :animal(followed) and not followed.has_starved() { followed.id } else { none }
}

pub fn Focus.follow(edit self, id: AnimalId, world: World, edit lens: Camera) {
  self = :animal(Quarry.of(world, id))
  lens.close_in(world.population.bodies[id].at, following_span)
}

pub fn Focus.stop_following(edit self) {
  if @is_following() { self = :nothing }
}

// What the Follow button does. `carded` is the animal whose card is showing.
pub fn Focus.toggle(edit self, carded: AnimalId?, world: World, edit lens: Camera) {
  if @is_following() {
    self = :nothing
  } else if (carded else quarry.pick(world, lens.place_under(lens.middle()))) is some(id) {
    @follow(id, world, edit lens)
  }
}

// Takes a closer look at a whale, or backs away from the one that's being looked at.
pub fn Focus.click(edit self, fall: Fall, edit lens: Camera) {
  if self is :whale(id) and id == fall.id {
    self = :nothing
    lens.pull_back()
  } else {
    self = :whale(fall.id)
    lens.look_at(fall.whale.at, span_of(fall))
  }
}

fn span_of(fall: Fall) -> F32 { fall.whale.species.length * 1.15 }

pub fn Focus.zoom_by(self, scale: F32, edit lens: Camera) {
  if @is_following() { lens.zoom_on_followed(scale) } else { lens.zoom_by(scale) }
}

// Makes way for a whale that was lowered with no place chosen.
pub fn Focus.widen(edit self, edit lens: Camera) {
  if lens.closeness() != :wide and not @is_following() {
    self = :nothing
    lens.pull_back()
  }
}

// Goes to a whale that has just been lowered, if it's out of view.
pub fn Focus.go_to_new_whale(self, fall: Fall, edit lens: Camera) {
  // A natural fall never takes the view from what the viewer chose to watch.
  claim self is :nothing or fall.is_viewers or identical(lens, old lens)

  if self is :nothing or (fall.is_viewers and not @is_following()) {
    lens.bring_into_view(fall.whale.at)
  }
}

// This runs at every frame, so it sees an animal or a whale go before another can take its id.
pub fn Focus.keep_up(edit self, world: World, edit lens: Camera) {
  claim old @is_following() or identical(lens, old lens)

  if edit self is :animal(followed) {
    followed.keep_up(world)
    lens.keep_on(followed.seen.at)
  }

  if self is :whale(id) and not world.falls.any(fall => fall.id == id and is_watched(fall, lens)) {
    self = :nothing
  }
}

// A whale is let go when it's taken back, or when the view is moved or pulled right back from it.
fn is_watched(fall: Fall, lens: Camera) -> Bool {
  seen = lens.keep_in_view(fall.whale.nearest_on_spine(lens.target()))
  not fall.is_rising()
    and fall.distance_in_picture(seen) < 1.5
    and (lens.closeness() != :wide or lens.is_filled_by(span_of(fall)))
}

// What the viewer is looking at, and how the camera keeps to it. It only ever reads the world.
import ../rules/animal { WhaleId }
import ../sea/fall { Fall }
import ../sea/world { World }
import ./camera { Camera }

pub type Focus = nothing | whale(WhaleId)

// Takes a closer look at a whale, or backs away from the one that's being looked at.
pub fn Focus.click(edit self, fall: Fall, edit lens: Camera) {
  if self is :whale(id) and id == fall.id {
    self = :nothing
    lens.pull_back()
  } else {
    self = :whale(fall.id)
    lens.look_at(fall.whale.at, span_of(fall))
  }
}

fn span_of(fall: Fall) -> F32 { fall.whale.species.length * 1.15 }

// Makes way for a whale that was lowered with no place chosen.
pub fn Focus.widen(edit self, edit lens: Camera) {
  if lens.is_close() {
    self = :nothing
    lens.pull_back()
  }
}

// This runs at every frame, so a whale that has gone is let go before another can take its id.
pub fn Focus.keep_up(edit self, world: World, lens: Camera) {
  if self is :whale(id) and not world.falls.any(fall => fall.id == id and is_watched(fall, lens)) {
    self = :nothing
  }
}

fn is_watched(fall: Fall, lens: Camera) -> Bool {
  seen = lens.keep_in_view(fall.whale.nearest_on_spine(lens.target()))
  fall.distance_in_picture(seen) < 1.5 and not lens.is_back_from(span_of(fall))
}

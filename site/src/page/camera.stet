// The part of the plain that the window shows.
import shading { Camera2d, Vec2, clamp, exp, mix, vec2 }
import ../sea/plain

const closest_zoom: F32 = 9.0

// Up to this zoom, the view is still much like the first screen's.
const closest_wide_zoom: F32 = 1.05

// A look at something is never from farther off than this, even if its ends then leave the window.
const least_looking_zoom: F32 = 1.25

// At a `zoom` of 1.0, the plain just covers the window.
data Framing { center: Vec2 = plain.center, zoom: F32 = 1.0 }

// `window` is its size in CSS pixels. What's shown is `now`, which glides toward `goal`.
pub type Camera {
  pub readonly window: Vec2 = plain.size,
  now: Framing = Framing {},
  goal: Framing = Framing {},
}

pub fn Camera.new() -> Camera { Camera {} }

// ## What's in view

fn Camera.pixels_per_meter(self, zoom: F32) -> F32 {
  (@window / plain.size).max_abs_component() * zoom
}

pub fn Camera.shown(self) -> Camera2d {
  size = @window / @pixels_per_meter(@now.zoom)
  Camera2d { top_left: @now.center - size / 2, size }
}

pub fn Camera.place_under(self, pixel: Vec2) -> Vec2 {
  @shown().top_left + pixel / @pixels_per_meter(@now.zoom)
}

pub fn Camera.pixel_over(self, place: Vec2) -> Vec2 {
  (place - @shown().top_left) * @pixels_per_meter(@now.zoom)
}

pub fn Camera.middle(self) -> Vec2 { @window / 2 }

pub fn Camera.keep_in_window(self, pixel: Vec2) -> Vec2 { pixel.max(Vec2.zero()).min(@window) }

// The place that it's gliding to.
pub fn Camera.target(self) -> Vec2 { @goal.center }

// The nearest place to this one that will be in view once it has got there.
pub fn Camera.keep_in_view(self, place: Vec2) -> Vec2 {
  half = @middle() / @pixels_per_meter(@goal.zoom)
  place.max(@goal.center - half).min(@goal.center + half)
}

// ## How close it is

// A `wide` view has about the first screen's scale, or less. A `slight` one has just the zoom that
// a look leaves where the window is too narrow to fit the whale closer, as on a phone. Any other is
// `zoomed_in`.
pub type Closeness = wide | slight | zoomed_in

// Whatever depends on how close the view is asks this. It goes by where the glide will end.
pub fn Camera.closeness(self) -> Closeness {
  if @goal.zoom == least_looking_zoom { return :slight }
  if @goal.zoom > closest_wide_zoom { :zoomed_in } else { :wide }
}

// Whether something that's `span` meters across will nearly fill the window, or more than fill it.
// That's about its size, and in a narrow window a whale does so even in a wide view.
pub fn Camera.is_filled_by(self, span: F32) -> Bool { @goal.zoom >= @zoom_to_fit(span) * 0.9 }

fn Camera.zoom_to_fit(self, span: F32) -> F32 {
  min(@window.x, @window.y) / span / @pixels_per_meter(1)
}

// ## Moves

pub fn Camera.glide(edit self, seconds: F32) {
  share = 1 - exp(seconds * -4)
  zoom = 1 / mix(1 / @now.zoom, 1 / @goal.zoom, share)
  @now = Framing { center: @now.center.mix(@goal.center, share), zoom }
}

pub fn Camera.resize(edit self, window: Vec2) {
  size = window.max(vec2(1, 1))
  if size == @window { return }
  (for_now, for_goal) = (@leeway(:resizing, @now), @leeway(:resizing, @goal))
  @window = size
  (@now, @goal) = (@limited(@now, for_now), @limited(@goal, for_goal))
}

// What was under the pixel `from` goes to `to`, and everything grows by `scale` about it.
pub fn Camera.drag(edit self, from: Vec2, to: Vec2, scale: F32) {
  held = @place_under(from)
  zoom = @limited_zoom(@now.zoom * scale)
  center = held - (to - @window / 2) / @pixels_per_meter(zoom)
  @now = @limited(Framing { center, zoom }, @leeway(:dragging(scale), @now))
  @goal = @now
}

pub fn Camera.zoom_by(edit self, scale: F32) {
  @aim(:zooming(scale), Framing { ..@goal, zoom: @goal.zoom * scale })
}

// Glides until something that's `span` meters across fits the window, whichever way it lies.
pub fn Camera.look_at(edit self, center: Vec2, span: F32) {
  @aim(:visiting, Framing { center, zoom: max(@zoom_to_fit(span), least_looking_zoom) })
}

// Glides out to the first screen's scale, but never in to it.
pub fn Camera.pull_back(edit self) {
  @aim(:visiting, Framing { ..@goal, zoom: min(1, min(@now.zoom, @goal.zoom)) })
}

// Glides over to a place that's out of view or nearly so, unless it's zoomed in.
pub fn Camera.bring_into_view(edit self, place: Vec2) {
  off_center = (@pixel_over(place) / @window - vec2(0.5, 0.5)).max_abs_component()
  if off_center > 0.4 and @closeness() != :zoomed_in {
    @aim(:visiting, Framing { ..@goal, center: place })
  }
}

// Glides in to follow something small, and stays as close as it was if that's closer.
pub fn Camera.close_in(edit self, center: Vec2, span: F32) {
  @aim(:following, Framing { center, zoom: max(@goal.zoom, @zoom_to_fit(span)) })
}

// Moves along with what's followed, so that a glide toward it doesn't lag behind.
pub fn Camera.keep_on(edit self, place: Vec2) {
  @now.center += place - @goal.center
  @aim(:following, Framing { ..@goal, center: place })
}

pub fn Camera.zoom_on_followed(edit self, scale: F32) {
  @aim(:following, Framing { ..@goal, zoom: @goal.zoom * scale })
}

// ## Limits

// Why the view moves. It's `visiting` when it goes to a whale or backs away from one.
type Move = following | resizing | dragging(scale: F32) | zooming(scale: F32) | visiting

// How many meters past the plain's edges a move may take the view, or none if there's no limit.
// Following passes them to keep its animal in the middle, which is the one place that the panels
// always leave clear. A view that's left there goes no farther out, and comes in as it pulls back.
fn Camera.leeway(self, move: Move, from: Framing) -> Vec2? {
  match move {
    :following => none
    :resizing => @overhang(from)
    :dragging(scale) => @overhang(from) * min(scale, 1)
    :zooming(scale) if scale >= 1 => none  // The middle stays where it is.
    :zooming(_) | :visiting => Vec2.zero()
  }
}

// How far following has taken a view past the plain's edges.
fn Camera.overhang(self, framing: Framing) -> Vec2 {
  (framing.center - @limited(framing, Vec2.zero()).center).abs()
}

fn Camera.aim(edit self, move: Move, wanted: Framing) {
  @goal = @limited(wanted, @leeway(move, @goal))
}

fn Camera.limited(self, wanted: Framing, leeway: Vec2?) -> Framing {
  zoom = @limited_zoom(wanted.zoom)
  past_edges = leeway else return Framing { ..wanted, zoom }
  slack = (plain.size - @window / @pixels_per_meter(zoom)).max(Vec2.zero()) / 2 + past_edges
  Framing { center: wanted.center.max(plain.center - slack).min(plain.center + slack), zoom }
}

// The camera can pull back until the whole plain would be in view.
fn Camera.limited_zoom(self, zoom: F32) -> F32 {
  widest = min(@window.x / plain.size.x, @window.y / plain.size.y) / @pixels_per_meter(1)
  clamp(zoom, widest, closest_zoom)
}

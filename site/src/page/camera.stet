// The part of the plain that the window shows.
import shading { Camera2d, Vec2, clamp, exp, mix, vec2 }
import ../sea/plain

const closest_zoom: F32 = 9.0

// A look at something is never from farther off than this, even if its ends then leave the window.
const least_looking_zoom: F32 = 1.25

// At a `zoom` of 1.0, the plain just covers the window.
data Framing { center: Vec2 = plain.center, zoom: F32 = 1.0 }

// `window` is its size in CSS pixels. What's shown is `now`, which glides toward `goal`.
pub type Camera { window: Vec2 = plain.size, now: Framing = Framing {}, goal: Framing = Framing {} }

pub fn Camera.new() -> Camera { Camera {} }

pub fn Camera.resize(edit self, window: Vec2) {
  size = window.max(vec2(1, 1))
  if size == @window { return }
  (now_past, goal_past) = (@overhang(@now), @overhang(@goal))
  @window = size
  (@now, @goal) = (@limited(@now, now_past), @limited(@goal, goal_past))
}

fn Camera.pixels_per_meter(self, zoom: F32) -> F32 {
  (@window / plain.size).max_abs_component() * zoom
}

pub fn Camera.shown(self) -> Camera2d {
  size = @window / @pixels_per_meter(@now.zoom)
  Camera2d { top_left: @now.center - size / 2, size }
}

pub fn Camera.place_under(self, pixel: Vec2) -> Vec2 {
  @shown().top_left + pixel / @pixels_per_meter(@now.zoom)
}

pub fn Camera.pixel_over(self, place: Vec2) -> Vec2 {
  (place - @shown().top_left) * @pixels_per_meter(@now.zoom)
}

pub fn Camera.middle(self) -> Vec2 { @window / 2 }

pub fn Camera.keep_in_window(self, pixel: Vec2) -> Vec2 { pixel.max(Vec2.zero()).min(@window) }

// What was under the pixel `from` goes to `to`, and everything grows by `scale` about it. A view
// that's past the plain's edge goes no farther past it, and is drawn in as it pulls back.
pub fn Camera.drag(edit self, from: Vec2, to: Vec2, scale: F32) {
  held = @place_under(from)
  zoom = @limited_zoom(@now.zoom * scale)
  center = held - (to - @window / 2) / @pixels_per_meter(zoom)
  @now = @limited(Framing { center, zoom }, @overhang(@now) * min(scale, 1))
  @goal = @now
}

// Pulling back brings the view within the plain's edges, unless it's following something.
pub fn Camera.zoom_by(edit self, scale: F32, is_following: Bool = false) {
  @goal.zoom = @limited_zoom(@goal.zoom * scale)
  if scale < 1 and not is_following { @goal = @limited(@goal) }
}

// Glides until something that's `span` meters across fits the window, whichever way it lies.
pub fn Camera.look_at(edit self, center: Vec2, span: F32) {
  @goal = @limited(Framing { center, zoom: max(@zoom_to_fit(span), least_looking_zoom) })
}

fn Camera.zoom_to_fit(self, span: F32) -> F32 {
  min(@window.x, @window.y) / span / @pixels_per_meter(1)
}

// Whether it has pulled back from something of that span. In a narrow window, even the view that
// fits a whale isn't close.
pub fn Camera.is_back_from(self, span: F32) -> Bool {
  not @is_close() and @goal.zoom < @zoom_to_fit(span) * 0.9
}

// The place that it's gliding to.
pub fn Camera.target(self) -> Vec2 { @goal.center }

// The nearest place to this one that will be in view once it has got there.
pub fn Camera.keep_in_view(self, place: Vec2) -> Vec2 {
  half = @middle() / @pixels_per_meter(@goal.zoom)
  place.max(@goal.center - half).min(@goal.center + half)
}

// Glides in on something small, and stays as close as it was if that's closer.
pub fn Camera.close_in(edit self, center: Vec2, span: F32) {
  @goal = Framing { center, zoom: @limited_zoom(max(@goal.zoom, @zoom_to_fit(span))) }
}

// Moves along with something, so that a glide toward it doesn't lag behind. It passes the plain's
// edge to keep that in the middle, which is the one place that the panels always leave clear.
pub fn Camera.keep_on(edit self, place: Vec2) {
  @now.center += place - @goal.center
  @goal.center = place
}

// Glides out to the first screen's scale, but never in to it.
pub fn Camera.pull_back(edit self) {
  @goal = @limited(Framing { ..@goal, zoom: min(1, min(@now.zoom, @goal.zoom)) })
}

// Glides over to a place that's out of view or nearly so, unless the viewer has zoomed in. The
// little that's left over from a look at a whale in a narrow window doesn't count.
pub fn Camera.notice(edit self, place: Vec2) {
  off_center = (@pixel_over(place) / @window - vec2(0.5, 0.5)).max_abs_component()
  is_zoomed_in = @is_close() and @goal.zoom != least_looking_zoom
  if off_center > 0.4 and not is_zoomed_in { @goal = @limited(Framing { ..@goal, center: place }) }
}

// Whether the window has room for a panel beside the title.
pub fn Camera.is_roomy(self) -> Bool { @window.x >= 760 and @window.y >= 440 }

pub fn Camera.is_close(self) -> Bool { @goal.zoom > 1.05 }

pub fn Camera.glide(edit self, seconds: F32) {
  share = 1 - exp(seconds * -4)
  zoom = 1 / mix(1 / @now.zoom, 1 / @goal.zoom, share)
  @now = Framing { center: @now.center.mix(@goal.center, share), zoom }
}

// The camera can pull back until the whole plain would be in view.
fn Camera.limited_zoom(self, zoom: F32) -> F32 {
  widest = min(@window.x / plain.size.x, @window.y / plain.size.y) / @pixels_per_meter(1)
  clamp(zoom, widest, closest_zoom)
}

// It can't be moved off the plain, by more than `overhang` meters each way.
fn Camera.limited(self, wanted: Framing, overhang: Vec2 = Vec2.zero()) -> Framing {
  zoom = @limited_zoom(wanted.zoom)
  slack = (plain.size - @window / @pixels_per_meter(zoom)).max(Vec2.zero()) / 2 + overhang
  Framing { center: wanted.center.max(plain.center - slack).min(plain.center + slack), zoom }
}

// How far following has taken a view past the plain's edges.
fn Camera.overhang(self, framing: Framing) -> Vec2 {
  (framing.center - @limited(framing).center).abs()
}

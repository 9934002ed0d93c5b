// The canvas, and what the pointer does on it.
import browser
import shading { Vec2, vec2 }
import extra/gestures { Motion }
import ../sea/plain
import ./crosshair { Crosshair }
import ./followed { Trail }
import ./magnifier { Magnifier }
import ./session

// A drag has to be this many pixels long before it shows a direction.
const shortest_stroke: F32 = 12.0

// A press that lasts this many milliseconds is for the magnifier, since a finger can't hover.
const long_press = 500.0

// A press that may become a click, or a drag that turns the current. Its ends are in pixels.
data Stroke { from: Vec2, to: Vec2, began: F64 }

// Fingers that pinch also slide a little, and this many pixels of that don't count as a drag.
const pinch_slack: F32 = 24.0

// How far the point between two fingers has slid, and how much farther apart they are, in pixels.
data Pinch { slide: Vec2 = Vec2.zero(), spread: F32 = 0.0 }

var pointers = gestures.Pointers.new()
var stroke: Stroke? = none
var pinch: Pinch? = none

fn pixel(x: F64, y: F64) -> Vec2 { vec2(F32(x), F32(y)) }

// A plain drag turns the current. With a second finger, another button or Shift, it moves the view.
fn press(event: PointerEvent) {
  @pointers.press(event)
  at = pixel(event.x, event.y)
  is_plain = @pointers.count() == 1 and event.button == 0 and not event.shift
  @stroke = if is_plain { Stroke { from: at, to: at, began: event.time_stamp } } else { none }
  @pinch = if @pointers.count() > 1 { Pinch {} } else { none }
  crosshair.put_away()
  magnifier.press_at(at)
  if is_plain { hold() } else { hold.stop() }
}

// A press that keeps still follows the animal that it's on.
action hold() {
  restart if running

  await sleep(1s)
  if magnifier.carded() is some(id) { session.order(:follow(id)) }
}

fn move(event: PointerEvent) {
  if @pointers.count() == 0 { magnifier.point_at(pixel(event.x, event.y)) }
  motion = @pointers.move(event) else return
  hold.stop()
  magnifier.put_away()
  if edit @stroke is some(drawn) {
    drawn.to = pixel(event.x, event.y)
    if drawn.is_long_enough() { session.order(:turn_to(drawn.heading())) }
  } else if edit @pinch is some(fingers) {
    fingers.add(motion, pixel(event.x, event.y))
    if fingers.is_a_drag() { move_view(motion) } else { zoom(motion) }
  } else {
    move_view(motion)
  }
}

fn lift(event: PointerEvent) {
  if @pointers.lift(event)
      and @stroke is some(held)
      and event.time_stamp - held.began < long_press {
    magnifier.put_away()
    session.order(:touch(session.lens.place_under(pixel(event.x, event.y))))
  }

  let_go()
}

fn let_go() {
  @stroke = none
  hold.stop()
}

fn move_view(motion: Motion) {
  to = pixel(motion.x, motion.y)
  session.drag_view(to - pixel(motion.dx, motion.dy), to, F32(motion.scale))
}

// A followed animal stays in the middle, wherever the pointer is.
fn zoom(motion: Motion) {
  if session.subject.is_following() {
    session.zoom_by(F32(motion.scale))
  } else {
    move_view(motion)
  }
}

fn Pinch.add(edit self, motion: Motion, finger: Vec2) {
  @slide += pixel(motion.dx, motion.dy)
  apart = (finger - pixel(motion.x, motion.y)).length() * 2
  if motion.scale > 0.0 { @spread += apart - apart / F32(motion.scale) }
}

// If one finger keeps still, the point between them slides half as far as they spread.
fn Pinch.is_a_drag(self) -> Bool { @slide.length() > @spread.abs() / 2 + pinch_slack }

fn Stroke.is_long_enough(self) -> Bool { (@to - @from).length() > shortest_stroke }

fn Stroke.heading(self) -> F32 { plain.angle_of(@to - @from) }

pub view SeaView() {
  <canvas
    role="img"
    aria-label="The deep sea floor from above, where scavengers gather at fallen whales."
    on.mount={session.draw_on(element)}
    on.pointerdown={press(event)}
    on.pointermove={move(event)}
    on.pointerup={lift(event)}
    on.pointercancel={
      @pointers.cancel(event)
      let_go()
    }
    on.pointerleave={if not event.touch { magnifier.put_away() }}
    on.wheel.prevent={zoom(gestures.wheel(event, always_zooms: true))}
    on.contextmenu={event.prevent_default()}
  ></canvas>
  if session.subject is :animal(quarry) { <Trail quarry={quarry} lens={session.lens}/> }
  <Magnifier/>
  <Crosshair/>
  if @stroke is some(drawn) and drawn.is_long_enough() { <Arrow drawn={drawn}/> }
}

view Arrow(drawn: Stroke) {
  length = (drawn.to - drawn.from).length()

  <svg class="overlay arrow" aria-hidden="true">
    <g transform="translate({drawn.to.x} {drawn.to.y}) rotate({drawn.heading().to_degrees()})">
      <line x1={-length} y1="0" x2="0" y2="0"/>
      <polyline points="-12,-8 0,0 -12,8"/>
    </g>
  </svg>
}

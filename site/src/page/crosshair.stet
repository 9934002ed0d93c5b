// The keyboard's pointer. It gives the same orders as the mouse, and holds the same magnifier.
import shading { Vec2 }
import ./magnifier
import ./session

// In pixels. It's short enough for the magnifier to reach whatever lies between two steps.
const stride: F32 = 16.0

var pixel: Vec2? = none

// It starts in the middle, and stays in view if the window shrinks.
live position = session.lens.keep_in_window(@pixel else session.lens.middle())

// At the window's edge, the view moves in its place.
pub fn step(way: Vec2) {
  wanted = @position + way * stride
  reached = session.lens.keep_in_window(wanted)
  if reached != wanted { session.drag_view(wanted, reached, 1) }
  @pixel = reached
  magnifier.put_away()
  magnifier.point_at(reached)
}

pub fn click() {
  @pixel = @position
  magnifier.put_away()
  session.order(:touch(session.lens.place_under(@position)))
}

pub fn put_away() {
  @pixel = none
  magnifier.put_away()
}

pub view Crosshair() {
  if @pixel is none { return }

  <div class="crosshair" style.left="{@position.x}px" style.top="{@position.y}px"></div>
}

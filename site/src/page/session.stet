// Runs the world, and draws it on each frame.
import browser
import gpu
import graphics
import shading { Camera2d, Vec2 }
import ../art/scene { Scene }
import ../sea/plain
import ../sea/world { World }

var screen: HTMLCanvasElement? = none
var scene: Scene? = none
pub var lacks_gpu = false
var taps: List<Vec2> = []

// `at` runs from (0, 0) to (1, 1) across the window.
pub fn tap(at: Vec2) { @taps.push(at) }

pub fn draw_on(canvas: HTMLCanvasElement) { @screen = canvas }

// A browser may take its GPU away, as after a long sleep. Only the Scene goes with it, so the world
// carries on from where it was once there's a GPU again.
task find_gpu {
  loop {
    @lacks_gpu = not await gpu.start()
    if not @lacks_gpu {
      @scene = Scene()
      await gpu.lost()
      @scene = none
    }

    await sleep(2s)
  }
}

task play {
  run while @screen is some(canvas)

  var world = World.new(1)
  var last_frame = await Window.next_frame()
  loop {
    now = await Window.next_frame()

    // A hidden tab gets no frames, so the gap is limited.
    seconds = F32(min(now - last_frame, 250.0) / 1000.0)
    last_frame = now
    if edit @scene is some(stage) {
      for at in replace(edit @taps, []) { _ = world.lower(:humpback, at * plain.size) }

      world.advance(seconds)
      graphics.resize_to_display(canvas, most_pixels: 3_000_000)
      stage.draw(canvas, world, Camera2d { top_left: Vec2.zero(), size: plain.size })
    }
  }
}

// Draws the world, from the floor up. A Scene holds what stays on the GPU between frames, and can
// be made again at any time.
import browser
import gpu
import graphics { Frame, RenderPass }
import shading { Camera2d, black, transparent }
import ../sea/world { World }
import ./film
import ./light { Light, Pool }
import ./seabed { Stone }

pub type Scene { stones: gpu.Buffer<Stone> }

pub fn Scene.new() -> Scene { Scene { stones: gpu.Buffer.of(seabed.stones()) } }

pub fn Scene.draw(edit self, canvas: HTMLCanvasElement, world: World, camera: Camera2d) {
  var frame = Frame.new(canvas)
  light = Light {
    time: F32(world.time),
    pixel: camera.size.y / F32(frame.height),
    current: world.current,
    pools: [Pool {}; 8],
  }

  picture = frame.render_to_texture(frame.width, frame.height, transparent, (edit pass) => {
    pass.camera = camera
    @draw_floor(edit pass, light)
  })

  film.develop(frame, picture)
}

fn Scene.draw_floor(self, edit pass: RenderPass, light: Light) {
  pass.fill(pixel => seabed.color_at(pixel.position_2d(), light))
  pass.draw_quads(
    @stones,
    :premultiplied,
    stone => stone.quad(),
    (pixel, stone) => stone.color_at(pixel, light),
  )
}

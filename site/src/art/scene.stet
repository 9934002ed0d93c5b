// Draws the world, from the floor up. A Scene holds what stays on the GPU between frames, and can
// be made again at any time.
import browser
import gpu
import graphics { Frame, RenderPass }
import shading { Camera2d, smoothstep, transparent }
import ../rules/animal { max_whales }
import ../sea/fall { Fall }
import ../sea/world { World }
import ./amphipods
import ./bones
import ./carcass
import ./film
import ./furrows { Furrows }
import ./ground
import ./hagfish
import ./light { Light, Pool }
import ./seabed { Stone }
import ./water { Flake, Smells }
import ./wisps { Knot }
import ./worms

// `time` is the world's, when it was last drawn.
pub type Scene {
  stones: gpu.Buffer<Stone>,
  snow: gpu.Buffer<Flake>,
  furrows: Furrows,
  smells: Smells,
  wisps: gpu.Buffer<Knot>,
  time: F64 = 0.0,
}

pub fn Scene.new() -> Scene {
  Scene {
    stones: gpu.Buffer.of(seabed.stones()),
    snow: water.snow(),
    furrows: Furrows(),
    smells: Smells(),
    wisps: wisps.knots(),
  }
}

pub fn Scene.draw(edit self, canvas: HTMLCanvasElement, world: World, camera: Camera2d) {
  @catch_up(world)
  var frame = Frame.new(canvas)
  light = Light {
    time: F32(world.time),
    pixel: camera.size.y / F32(frame.height),
    current: world.current,
    pools: pools_of_light(world),
  }

  picture = frame.render_to_texture(frame.width, frame.height, transparent, (edit pass) => {
    pass.camera = camera
    @draw_floor(edit pass, world, light)
    @draw_smells(edit pass, light)
    carcass.draw_shadows(edit pass, world.falls)
    draw_whales(edit pass, world.falls.filter(fall => fall.is_on_floor()), light)
    worms.draw(edit pass, world, light)
    amphipods.draw(edit pass, world, light)
    hagfish.draw(edit pass, world, light)
    draw_whales(edit pass, world.falls.filter(fall => not fall.is_on_floor()), light)
    ground.draw_clouds(edit pass, world.falls, light)
    @draw_snow(edit pass, light)
  })

  film.develop(frame, picture)
}

fn Scene.catch_up(edit self, world: World) {
  (current, seconds) = (world.current, F32(min(world.time - @time, 1.0)))
  @time = world.time
  @snow.each((_, edit flake) => flake.drift(current, seconds))
  wisps.drift(edit @wisps, world, seconds)
  @furrows.catch_up(world.tracks)
  @smells.copy_from(world.plume)
}

fn Scene.draw_floor(self, edit pass: RenderPass, world: World, light: Light) {
  pass.fill(pixel => seabed.color_at(pixel.position_2d(), light))
  @furrows.draw(edit pass, world.tracks.lifetime(light.time), light)
  ground.draw_stains(edit pass, world.falls, light)
  pass.draw_quads(
    @stones,
    :premultiplied,
    stone => stone.quad(),
    (pixel, stone) => stone.color_at(pixel, light),
  )
}

fn draw_whales(edit pass: RenderPass, falls: [Fall], light: Light) {
  bones.draw(edit pass, falls, light)
  carcass.draw(edit pass, falls, light)
}

// A lamp comes on over each whale as it sinks, and dims as its bones are eaten or it goes back up.
fn pools_of_light(world: World) -> [Pool; max_whales] {
  var pools = [Pool {}; max_whales]
  for fall in world.falls {
    radius = fall.whale.species.length * 0.47
    pools[fall.id] = Pool {
      at: fall.whale.at,
      radius,
      strength: smoothstep(0, 2.5, fall.age) * fall.remaining()
        * (1.4 - smoothstep(2, 3, fall.depths.mean()) * 0.9),
    }
  }

  pools
}

fn Scene.draw_smells(self, edit pass: RenderPass, light: Light) {
  pass.fill_with_alpha(:add, pixel => @smells.veil(pixel.position_2d(), light).opaque())
  pass.draw_quads(
    @wisps,
    :add,
    knot => knot.quad(@wisps, light),
    (pixel, knot) => knot.color_at(pixel),
  )
}

fn Scene.draw_snow(self, edit pass: RenderPass, light: Light) {
  pass.draw_quads(
    @snow,
    :add,
    flake => flake.quad(light),
    (pixel, flake) => flake.color_at(pixel, light),
  )
}

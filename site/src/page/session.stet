// Runs the world, and draws it on each frame.
import browser
import gpu
import graphics
import shading { Vec2, vec2 }
import widgets/toasts
import ../art/scene { Scene }
import ../rules/ledger { AnimalId }
import ../sea/nature { Nature }
import ../sea/whale { Species }
import ../sea/world { World }
import ./camera { Camera }
import ./focus { Focus }
import ./magnifier
import ./report { Report }

// What the viewer has asked for. The world is large and changes at every frame, so it's kept out of
// the page's vars, and takes its orders from a queue.
pub type Order =
  | touch(Vec2)
  | lower_anywhere
  | take_back
  | turn_to(F32)
  | turn_by(F32)
  | follow(AnimalId)
  | toggle_following(AnimalId?)
  | stop_following

// `rate` is how many of the world's seconds pass in one of the viewer's.
pub table Pace | rate: F32 {
  paused       | 0.0
  steady       | 1.0
  fast         | 5.0
}

var screen: HTMLCanvasElement? = none
var scene: Scene? = none
var whales_seen = 0
var orders: List<Order> = []
pub var lacks_gpu = false
pub var lens = Camera()
pub var subject = Focus.nothing
pub var species = Species.humpback
pub var pace = Pace.steady
pub var has_nature = true
pub var can_take_back = false
pub var heading: F32 = 0.0
pub var figures: Report? = none

pub fn draw_on(canvas: HTMLCanvasElement) { @screen = canvas }

pub fn order(wish: Order) { @orders.push(wish) }

pub fn choose(chosen: Species) { @species = chosen }

pub fn toggle_pace(wanted: Pace) {
  @pace = if @pace == wanted { :steady } else { wanted }
}

pub fn set_nature(is_on: Bool) { @has_nature = is_on }

pub fn zoom_by(scale: F32) { @subject.zoom_by(scale, edit @lens) }

pub fn drag_view(from: Vec2, to: Vec2, scale: F32) {
  @subject.stop_following()
  @lens.drag(from, to, scale)
}

// A browser may take its GPU away, as after a long sleep. Only the Scene goes with it, so the world
// carries on from where it was once there's a GPU again.
task find_gpu {
  loop {
    @lacks_gpu = not await gpu.start()
    if not @lacks_gpu {
      @scene = Scene()
      await gpu.lost()
      @scene = none
    }

    await sleep(2s)
  }
}

task play {
  run while @screen is some(canvas)

  var world = World.opening(), nature = Nature()
  var last_frame = await Window.next_frame(), last_report = F64.min_value()
  loop {
    now = await Window.next_frame()

    // A hidden tab gets no frames, so the gap is limited.
    seconds = F32((now - last_frame).clamp(0.0, 250.0) / 1000.0)
    last_frame = now
    if @scene is none { continue }
    wishes = replace(edit @orders, [])
    obey(wishes, edit world, edit nature)
    if @pace != :paused {
      if @has_nature { nature.act(edit world, seconds * @pace.rate) }
      world.advance(seconds * @pace.rate)
    }

    show(world, canvas, seconds)

    // The figures would be a blur if they changed at every frame, but they drop a whale at once.
    if now - last_report >= 250.0 or wishes.any(wish => wish is :take_back) {
      (@figures, last_report) = (Report.of(world, @subject), now)
    }
  }
}

// A key that's held down can ask for whales faster than a crowded plain can be searched, which
// would make each frame longer than the last. So a frame asks for no more once it's been refused.
fn obey(wishes: [Order], edit world: World, edit nature: Nature) {
  claim before World.lower { World.lower never returned false }

  // Each press asks for one whale back, and nothing else does.
  claim World.take_back.calls.size == wishes.count(wish => wish is :take_back)

  // Watching changes nothing.
  claim if wishes.all(wish => wish is :follow(_) | :toggle_following(_) | :stop_following) {
    identical(world, old world) and identical(nature, old nature)
  }

  var has_room = true
  for wish in wishes {
    invariant not has_room or World.lower never returned false

    match wish {
      :touch(place) => if world.fall_at(place) is some(fall) {
        @subject.click(fall, edit @lens)
      } else if has_room {
        has_room = lower(place, edit world)
      }
      :lower_anywhere => {
        if has_room { has_room = lower(world.promising_place(), edit world) }
        @subject.widen(edit @lens)
      }
      :take_back => if world.take_back() { end_pause() }
      :turn_to(goal) => world.turn_current(goal)
      :turn_by(angle) => world.turn_current_by(angle)
      :follow(id) => @subject.follow(id, world, edit @lens)
      :toggle_following(carded) => @subject.toggle(carded, world, edit @lens)
      :stop_following => @subject.stop_following()
    }

    if wish is :turn_to(_) | :turn_by(_) { nature.hold_the_current() }
    if wish is :follow(_) | :toggle_following(_) { magnifier.put_away() }
  }
}

// Returns false if there's no room.
fn lower(place: Vec2, edit world: World) -> Bool {
  claim before World.lower(_, _, _, is_viewers) { is_viewers }

  if not world.lower(@species, place, is_viewers: true) {
    toasts.show("There's no room for a {@species.name} whale until an old one has gone.")
    return false
  }

  end_pause()
  true
}

// A whale that came down or went up while time stood still couldn't be seen.
fn end_pause() {
  if @pace == :paused { @pace = :steady }
}

fn show(world: World, canvas: HTMLCanvasElement, seconds: F32) {
  graphics.resize_to_display(canvas, most_pixels: 3_000_000)
  @lens.resize(vec2(F32(canvas.client_width), F32(canvas.client_height)))
  if world.whale_count > @whales_seen and world.falls.last() is some(newest) {
    @subject.go_to_new_whale(newest, edit @lens)
    @whales_seen = world.whale_count
  }

  @subject.keep_up(world, edit @lens)
  @lens.glide(seconds)
  magnifier.update(world, @lens, seconds, @subject)
  @heading = world.current.heading
  @can_take_back = world.can_take_back()
  shown = @lens.shown()
  if edit @scene is some(stage) { stage.draw(canvas, world, shown) }
}

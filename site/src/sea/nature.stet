// What the sea does when the viewer leaves it alone: the current swings round with the tide, and
// once the last whale is bare, another comes down by itself.
import shading { sin }
import ./whale { Species }
import ./world { World }

// The viewer's current is left as it is for this many seconds.
const holding_seconds: F32 = 45.0

// The plain goes without meat for this many seconds before another whale comes.
const famine_seconds: F32 = 20.0

// In radians a second.
const tide_speed: F32 = 0.016

const procession: [Species; _] = [:minke, :humpback, :blue, :humpback, :minke]

pub type Nature { hold: F32 = holding_seconds, famine: F32 = 0.0 }

pub fn Nature.new() -> Nature { Nature {} }

pub fn Nature.hold_the_current(edit self) { @hold = holding_seconds }

pub fn Nature.act(edit self, edit world: World, seconds: F32) {
  // A natural fall isn't the viewer's to take back.
  claim before World.lower(_, _, _, is_viewers) { not is_viewers }

  @hold = max(@hold - seconds, 0)
  if @hold == 0 {
    surge = 1 + sin(world.current.time * 0.05) * 0.8
    world.turn_current_by(tide_speed * surge * seconds)
  }

  @famine = if has_meat(world) { 0 } else { @famine + seconds }
  if @famine > famine_seconds {
    // If there's no room for it, the famine starts over.
    _ = world.lower(procession[world.whale_count % procession.size], world.promising_place())
    @famine = 0
  }
}

fn has_meat(world: World) -> Bool { world.falls.any(fall => fall.depths.has_meat()) }

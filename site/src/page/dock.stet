// The controls along the bottom of the window, and their keys.
import icons { Icon }
import math { pi, tau }
import shading { modulo, vec2 }
import widgets/shortcuts { Command }
import ../sea/whale { Species }
import ./crosshair
import ./guide { Guide }
import ./magnifier
import ./session

pub type Control =
  | lower
  | take_back
  | turn_left
  | turn_right
  | nudge_left
  | nudge_right
  | pause
  | hurry
  | zoom_in
  | zoom_out
  | follow
  | aim_left
  | aim_right
  | aim_up
  | aim_down
  | click
  | put_away
  | help

pub const commands: List<Command<Control>> = [
  Command { id: :lower, label: "Lower a whale", keys: "w" },
  Command { id: :take_back, label: "Take back", keys: "u" },
  Command { id: :turn_left, label: "Turn the current left", keys: "a" },
  Command { id: :turn_right, label: "Turn the current right", keys: "d" },
  Command { id: :nudge_left, label: "Turn it a little left", keys: "shift+a" },
  Command { id: :nudge_right, label: "Turn it a little right", keys: "shift+d" },
  Command { id: :pause, label: "Pause", keys: "p" },
  Command { id: :hurry, label: "Fast forward", keys: "f" },
  Command { id: :zoom_in, label: "Zoom in", keys: "i" },
  Command { id: :zoom_out, label: "Zoom out", keys: "o" },
  Command { id: :follow, label: "Follow", keys: "g" },
  Command { id: :aim_left, label: "Move the crosshair left", keys: "left" },
  Command { id: :aim_right, label: "Move it right", keys: "right" },
  Command { id: :aim_up, label: "Move it up", keys: "up" },
  Command { id: :aim_down, label: "Move it down", keys: "down" },
  Command { id: :click, label: "Click under it", keys: "c" },
  Command { id: :put_away, label: "Put it away, and stop following", keys: "escape" },
  Command { id: :help, label: "Field guide", keys: "?" },
]

var shows_guide = false

// A key that's held down repeats, but it takes back just one whale.
pub fn press(control: Control, is_repeat: Bool) {
  if not (is_repeat and control == :take_back) { run(control) }
}

fn run(control: Control) {
  match control {
    :lower => session.order(:lower_anywhere)
    :take_back => session.order(:take_back)
    :turn_left => session.order(:turn_by(pi / -4))
    :turn_right => session.order(:turn_by(pi / 4))
    :nudge_left => session.order(:turn_by(pi / -36))
    :nudge_right => session.order(:turn_by(pi / 36))
    :pause => session.toggle_pace(:paused)
    :hurry => session.toggle_pace(:fast)
    :zoom_in => session.zoom_by(1.6)
    :zoom_out => session.zoom_by(1 / 1.6)
    :follow => session.order(:toggle_following(magnifier.carded()))
    :aim_left => crosshair.step(vec2(-1, 0))
    :aim_right => crosshair.step(vec2(1, 0))
    :aim_up => crosshair.step(vec2(0, -1))
    :aim_down => crosshair.step(vec2(0, 1))
    :click => crosshair.click()
    :put_away => {
      crosshair.put_away()
      session.order(:stop_following)
    }
    :help => {
      magnifier.put_away()
      @shows_guide = true
    }
  }
}

const compass_points: [Str; 8] = [
  "east", "southeast", "south", "southwest", "west", "northwest", "north", "northeast",
]

fn compass_point(heading: F32) -> Str {
  compass_points[(modulo(heading / tau + 1.0 / 16.0, 1) * 8).to_int_clamped(0, 7)]
}

pub view Dock() {
  <div class="dock" role="group" aria-label="Controls">
    <div class="glass">
      <div class="segmented" role="group" aria-label="Species">
        for species in Species.all {
          <button aria-pressed={session.species == species} on.click={session.choose(species)}>
            {species.label}
          </button>
        }
      </div>
      <div class="pair">
        <button
          class="primary"
          data-tip="Or click where you want it"
          data-tip-keys="W"
          on.click={run(:lower)}
        >
          <Icon name={icons.arrow_down_to_line}/>"Lower a whale"
        </button>
        <Tool
          control={:take_back}
          disabled={not session.can_take_back}
          on.keydown.enter={if event.repeat { event.prevent_default() }}
        >
          <Icon name={icons.arrow_up_from_line}/><span class="caption wide">"Take back"</span>
        </Tool>
      </div>
    </div>
    <div class="glass">
      <Tool control={:turn_left}><Icon name={icons.rotate_ccw}/></Tool>
      <span
        class="compass"
        role="img"
        aria-label="The current flows {compass_point(session.heading)}"
        data-tip="Drag the water to turn the current"
      >
        <span style.rotate="{session.heading}rad"><Icon name={icons.chevrons_right}/></span>
      </span>
      <Tool control={:turn_right}><Icon name={icons.rotate_cw}/></Tool>
    </div>
    <div class="glass">
      <Tool control={:pause} aria-pressed={session.pace == :paused}>
        <Icon name={icons.pause}/>
      </Tool>
      <Tool control={:hurry} aria-pressed={session.pace == :fast}>
        <Icon name={icons.fast_forward}/>
      </Tool>
      <Tool control={:zoom_in}><Icon name={icons.zoom_in}/></Tool>
      <Tool control={:zoom_out}><Icon name={icons.zoom_out}/></Tool>
      <Tool control={:follow} aria-pressed={session.subject.is_following()}>
        <Icon name={icons.locate_fixed}/><span class="caption">"Follow"</span>
      </Tool>
      <Tool control={:help}><Icon name={icons.book_open}/></Tool>
    </div>
  </div>
  if @shows_guide { <Guide on.close={@shows_guide = false}/> }
}

// A button with an icon, which takes its name and its key from the list of commands.
view Tool(control: Control, children: view(), ...button) {
  command = commands.first_where(listed => listed.id == control) else return
  <button
    class="ghost icon"
    aria-label={command.label}
    data-tip={command.label}
    data-tip-keys={command.keys.upper_ascii()}
    on.click={run(control)}
    ...
  >
    children()
  </button>
}

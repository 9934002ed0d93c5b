// Everything on the plain, and how it moves on. None of it needs a GPU.
import ./current { Current }

pub type World { pub readonly current: Current, pub readonly time: F64 = 0.0 }

pub fn World.new() -> World { World { current: Current.toward(0.15) } }

pub fn World.step(edit self, seconds: F32) {
  @time += seconds
  @current.step(seconds)
}

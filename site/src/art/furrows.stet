// The tracks in the mud.
import gpu
import graphics { Fragment, RenderPass }
import math { tau }
import shading { Quad, Rgba, Vec2, abs, black, cos, exp, rgb, sign, sin, smoothstep }
import ../sea/tracks { Mark, Tracks, most_marks }
import ./light { Light, toward_lamp }

// A copy of the world's ring of marks, which has the first `seen` of them.
pub type Furrows { marks: gpu.Buffer<Mark>, seen: Size = 0 }

pub fn Furrows.new() -> Furrows {
  blank = Mark { from: Vec2.zero(), to: Vec2.zero(), time: 0, kind: :hagfish }
  Furrows { marks: gpu.Buffer.filled_by(most_marks, _ => blank) }
}

// Only the new marks are sent to the GPU.
pub fn Furrows.catch_up(edit self, source: Tracks) {
  if source.count == @seen { return }
  fresh = gpu.Buffer.of(source.since(@seen))
  first = u32.wrap(source.count - fresh.size)
  @marks.each((k, edit mark) => {
    if fresh.items().get((u32.wrap(k) -% first) % most_marks) is some(made) { mark = made }
  })

  @seen = source.count
}

pub fn Furrows.draw(self, edit pass: RenderPass, lifetime: F32, light: Light) {
  pass.draw_quads(
    @marks,
    :premultiplied,
    mark => quad(mark),
    (pixel, mark) => color_at(mark, pixel, light) * smoothstep(lifetime, 0, light.time - mark.time),
  )
}

const half_width: F32 = 0.75

fn quad(mark: Mark) -> Quad {
  half = (mark.to - mark.from) / 2
  Quad {
    center: mark.from + half,
    across: half,
    down: half.normalize_or_zero().perpendicular() * half_width,
  }
}

// A hagfish plows a winding groove with a pale bank, and an amphipod leaves a row of stitches. The
// result is premultiplied.
fn color_at(mark: Mark, pixel: Fragment, light: Light) -> Rgba {
  (along, across) = (pixel.uv.x * tau, (pixel.uv.y * 2 - 1) * half_width)
  turned_mud = rgb(0.1, 0.135, 0.14) * (light.at(mark.from) + rgb(0.25, 0.25, 0.25))
  if mark.kind != :hagfish {
    stitch = smoothstep(-0.5, 0.6, cos(along * 6)) * line(across, 0.06, light)
    return (turned_mud * (stitch * 0.75)).with_alpha(0)
  }

  lampward = (mark.to - mark.from).normalize_or_zero().cross(toward_lamp)
  off_groove = across - sin(along) * 0.17
  banks = line(off_groove - 0.24, 0.1, light) * (0.55 - lampward * 0.4)
    + line(off_groove + 0.24, 0.1, light) * (0.55 + lampward * 0.4)
  (turned_mud * (banks * 0.8)).with_alpha(line(off_groove, 0.15, light) * 0.4)
}

// A line that's thinner than a pixel is drawn wider and fainter.
fn line(distance: F32, width: F32, light: Light) -> F32 {
  drawn = max(width, light.pixel * 0.7)
  exp(-(distance / drawn).powi(2)) * width / drawn
}

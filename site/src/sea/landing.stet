// Finds room on the plain for another whale. A place is roomy if the whale could lie with its
// middle there, facing some way, with `spare` meters all round. The search passes over no roomy
// place, though it may settle for a tighter one.
import math { pi, tau }
import shading { Vec2, direction, random, vec2 }
import ./footprint { Disc }
import ./room { Room }
import ./whale { Species, Whale }

const spare: F32 = 2.0

// However tight the place, a whale has this many meters of bare plain all round it.
const least_gap: F32 = 0.25

// The gaps that the chart shows are a little off, so these are the readings that settle each
// question. The wider the band between them, the sooner the search ends.
const surely_clear: F32 = least_gap + room.error
const surely_cramped: F32 = spare - footprint.excess * 2 - room.error
expect surely_clear + 0.2 < surely_cramped

// The plain is searched a square at a time, from the nearest. So a whale lands at most a square's
// diagonal farther off than the nearest roomy place, and that has to be within 5 meters.
const square_size: F32 = 10.0 / 3.0
const columns = 48
const rows = 30

// All the ways to lie with the middle up to `shift` meters from `at` along each axis, and turned up
// to `swing` from `heading`.
data Poses { at: Vec2, shift: F32, heading: F32, swing: F32 = pi }

type Fit = clear | cramped | unsure

// The whale lands on `wanted` if that's roomy, and the result is none only if no place is. `seed`
// picks its curl, and the way that it faces if it can.
pub fn find(species: Species, wanted: Vec2, others: [Whale], seed: Int) -> Whale? {
  require wanted.is_finite()  // A search around a NaN would never end.

  curl = (0.3 + random(seed) * 0.4) * (if random(seed + 1) < 0.5 { -1 } else { 1 })
  heading = random(seed + 2) * tau
  whale = Whale { species, at: Vec2.zero(), tailward: vec2(1, 0), curl }
  shape = footprint.of(whale)
  widest = shape.map(disc => disc.radius).max() else panic("a footprint has discs")
  chart = Room.among(others.flat_map(footprint.of), widest + surely_clear)
  found = search(Poses { at: wanted, shift: 0, heading }, shape, chart)
    else try search_outward(wanted, heading, shape, chart)
  Whale { ..whale, at: found.at, tailward: direction(found.heading) }
}

fn search_outward(wanted: Vec2, heading: F32, shape: [Disc], chart: Room) -> Poses? {
  squares = List.filled_by(columns * rows, k => {
    vec2(F32(k % columns) + 0.5, F32(k / columns) + 0.5) * square_size
  })

  for at in squares.sorted_by(at => (at - wanted).length_squared()) {
    found = search(Poses { at, shift: square_size / 2, heading }, shape, chart)
    if found is not none { return found }
  }

  none
}

// Divides the poses until the middle one of some part is clear, or every part is cramped.
fn search(all: Poses, shape: [Disc], chart: Room) -> Poses? {
  var parts = Deque.of([all])
  while parts.pop_front() is some(poses) {
    match poses.judge(shape, chart) {
      :clear => return poses
      :cramped => {}
      :unsure => for part in poses.divide() { parts.push_back(part) }
    }
  }

  none
}

// Only the middle pose is measured. In any other, a disc is at most `play` from where it is in that
// one, and so has at most that much more room.
fn Poses.judge(self, shape: [Disc], chart: Room) -> Fit {
  tailward = direction(@heading)
  var fit = Fit.clear
  for disc in shape {
    gap = chart.around(@at + disc.at.rotate(tailward)) - disc.radius
    if gap >= surely_clear { continue }
    play = @shift * 1.42 + @swing * disc.at.length()
    if gap + play < surely_cramped { return :cramped }
    fit = :unsure
  }

  fit
}

// Halves the swing or the shift. Any mix of the two would do, and this one was the quickest.
fn Poses.divide(self) -> List<Poses> {
  (shift, swing) = (@shift / 2, @swing / 2)
  if swing * 10 > shift {
    [
      Poses { ..self, heading: @heading - swing, swing },
      Poses { ..self, heading: @heading + swing, swing },
    ]
  } else {
    [vec2(-1, -1), vec2(1, -1), vec2(-1, 1), vec2(1, 1)].map(corner => Poses {
      ..self,
      at: @at + corner * shift,
      shift,
    })
  }
}

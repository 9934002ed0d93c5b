// The tracks that swimmers leave in the mud.
import shading { Vec2 }
import ../rules/animal { Animal }
import ../rules/kinds { Kind }
import ./body { Body }

pub const most_marks = 16_384

// A swimmer leaves a mark each time that it has gone this many meters.
const stride: F32 = 2.2

// The current smooths a mark away in this many seconds.
const fading_seconds: F32 = 180.0

pub data Mark { from: Vec2, to: Vec2, time: F32, kind: Kind }

// `marks` is a ring, and `count` includes those that have been overwritten. `ends` is where each
// animal's track has got to.
pub type Tracks { marks: List<Mark> = [], pub readonly count: Size = 0, ends: List<Vec2> }

pub fn Tracks.new(bodies: [Body]) -> Tracks { Tracks { ends: bodies.map(body => body.at) } }

pub fn Tracks.record(edit self, animals: [Animal], bodies: [Body], time: F32) {
  for id, body in bodies {
    if not leaves_a_track(animals[id], body) {
      @ends[id] = body.at
    } else if (body.at - @ends[id]).length() > stride {
      @add(Mark { from: @ends[id], to: body.at, time, kind: animals[id].kind })
      @ends[id] = body.at
    }
  }
}

// Larvae never touch the floor, and most amphipods swim clear of it. A newcomer's track starts
// after its first beats, and so isn't joined to that of the animal whose place it took.
fn leaves_a_track(animal: Animal, body: Body) -> Bool {
  is_low = animal.kind == :hagfish or (animal.kind == :amphipod and body.quirk < 0.22)
  is_arriving = animal.activity is :feeding(_) and body.since < 1.2
  is_low and body.age > 0.25 and (is_arriving or animal.activity is :searching | :leaving)
}

fn Tracks.add(edit self, mark: Mark) {
  if @marks.size < most_marks { @marks.push(mark) } else { @marks[@count % most_marks] = mark }
  @count += 1
}

// The marks that were made after the first `seen`, as far as the ring still has them.
pub fn Tracks.since(self, seen: Size) -> List<Mark> {
  first = max(seen, @count - @marks.size)
  List.filled_by(@count - first, k => @marks[(first + k) % most_marks])
}

// The age at which a mark has faded away. On a busy plain it's less, so that a mark has gone by the
// time that it's overwritten.
pub fn Tracks.lifetime(self, time: F32) -> F32 {
  if @marks.size < most_marks { return fading_seconds }
  min(time - @marks[@count % most_marks].time, fading_seconds)
}

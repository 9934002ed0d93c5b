// An animal's body: where it is, and how it moves.
import shading { Vec2, clamp, direction, mix, saturate }
import ../rules/animal { Activity }
import ../rules/carcass { PatchId }
import ../rules/kinds { Kind }
import ./plain

// In meters a second.
table swimming_speed(kind: Kind) -> F32 {
  :hagfish  => 6.5
  :amphipod => 6.0
  :worm     => 4.2
}

// In radians a second.
table agility(kind: Kind) -> F32 {
  :hagfish  => 2.6
  :amphipod => 6.0
  :worm     => 5.0
}

// Animals keep close to the floor, where the current has only this share of its strength.
const drag: F32 = 0.25

// A place to eat on a whale, and the way to face there.
pub data Seat { at: Vec2, patch: PatchId, heading: F32 = 0.0 }

// It turns from `heading` toward `aim`. `quirk` is a random number from 0.0 to 1.0 that it keeps
// for life. `since` counts the seconds since its activity changed, and `patience` those until it
// gives up on what it's doing. `settled` rises to 1.0 while it stays put, and `rooted` does so
// more slowly while it stays at one seat. `set_out_from` is where a smell last got it up.
pub data Body {
  at: Vec2,
  heading: F32 = 0.0,
  aim: F32 = 0.0,
  speed: F32 = 0.0,
  quirk: F32 = 0.0,
  age: F32 = 0.0,
  is_stray: Bool = false,
  since: F32 = 0.0,
  patience: F32 = 0.0,
  settled: F32 = 0.0,
  rooted: F32 = 0.0,
  seat: Seat? = none,
  set_out_from: Vec2 = Vec2.zero(),
}

// The young start out at half of their full size. Strays are already grown.
pub fn Body.growth(self) -> F32 {
  if @is_stray { 1 } else { mix(0.5, 1, saturate(@age / 40)) }
}

pub fn Body.is_seated(self) -> Bool {
  @seat is some(seat) and (seat.at - @at).length_squared() < 0.25
}

pub fn Body.move(edit self, kind: Kind, activity: Activity, flow: Vec2, seconds: F32) {
  @age += seconds
  @since += seconds
  @patience -= seconds
  is_still = activity is :resting | :gone or @is_seated()
  @settled = saturate(@settled + (if is_still { seconds / 3 } else { -seconds * 1.5 }))
  @rooted = saturate(@rooted + (if @is_seated() { seconds / 7 } else { -seconds * 1.5 }))
  if activity is :resting | :gone {
    @coast(seconds)
  } else if @seat is some(seat) {
    @approach(seat, kind, seconds)
  } else {
    @swim(kind, seconds)
    @at = plain.keep_inside(@at + flow * (drag * seconds), 0.5)
  }
}

fn Body.swim(edit self, kind: Kind, seconds: F32) {
  most = agility(kind) * seconds
  @heading += clamp(plain.turn_between(@heading, @aim), -most, most)
  @speed = mix(@speed, swimming_speed(kind) * (0.8 + @quirk * 0.4), seconds * 2.5)
  @at += direction(@heading) * (@speed * seconds)
}

fn Body.coast(edit self, seconds: F32) {
  if @speed == 0 { return }
  @speed = max(@speed - seconds * 5, 0)
  @at = plain.keep_inside(@at + direction(@heading) * (@speed * seconds), 0.5)
}

// The last stretch is a straight glide, or an animal that turns slowly would circle its seat
// forever. It ends on the very spot, since a seat may be a hair from its patch's border.
fn Body.approach(edit self, seat: Seat, kind: Kind, seconds: F32) {
  way = seat.at - @at
  if way.length() > swimming_speed(kind) / agility(kind) * 1.5 {
    @aim = plain.angle_of(way)
    @swim(kind, seconds)
  } else {
    @speed = way.length() * 2.5
    @at = if way.length() < 0.01 { seat.at } else { @at + way * (seconds * 2.5) }
    @heading += plain.turn_between(@heading, seat.heading) * seconds * @settled * 3
  }
}

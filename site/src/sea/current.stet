// The current. Both the smell and the shaders use this one formula, so what drifts in the picture
// goes the same way as what the animals smell.
import math { tau }
import shading { Vec2, clamp, cos, direction, vec2 }

pub const speed: F32 = 4.5

// In radians a second.
const turning_speed: F32 = 1.2

// The water flows toward `heading`, which swings round to `goal`, clockwise if that's the larger.
pub data Current { heading: F32, goal: F32, time: F32 = 0.0 }

pub fn Current.toward(heading: F32) -> Current { Current { heading, goal: heading } }

// It takes the shorter way round.
pub fn Current.turn_to(edit self, heading: F32) {
  @goal = heading + ((@heading - heading) / tau).round() * tau
}

// Whole turns are dropped, so a key that's held down can't wind the current up.
pub fn Current.turn_by(edit self, angle: F32) {
  @goal += angle
  @goal -= ((@goal - @heading) / tau).trunc() * tau
}

pub fn Current.step(edit self, seconds: F32) {
  @time += seconds
  most = turning_speed * seconds
  @heading += clamp(@goal - @heading, -most, most)
}

pub fn Current.mean(self) -> Vec2 { direction(@heading) * speed }

// Three slow waves make the flow meander. Each pushes along its own crests, so water never piles up
// or thins out anywhere.
pub fn Current.at(self, place: Vec2) -> Vec2 {
  @mean()
    + wave(place, vec2(0.083, 0.031), @time * 0.13) * 10.0
    + wave(place, vec2(-0.047, 0.118), @time * 0.17 + 2.0) * 7.0
    + wave(place, vec2(0.17, 0.15), @time * -0.29) * 3.0
}

fn wave(place: Vec2, across: Vec2, phase: F32) -> Vec2 {
  across.perpendicular() * cos(place.dot(across) + phase)
}

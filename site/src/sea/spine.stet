// A hagfish's long soft body, as a chain of joints that trails behind its head.
import shading { Vec2, direction, saturate, sin }
import ../rules/animal { Activity }
import ./body { Body }

pub const joint_count = 16

// `wave` is the angle that its swimming stroke has reached.
pub data Spine { joints: [Vec2; joint_count], wave: F32 = 0.0 }

pub fn length_of(body: Body) -> F32 { (4.4 + body.quirk * 1.8) * body.growth() }

// In meters from its skin, which is about 0.3 from the spine.
pub fn Spine.distance_to(self, place: Vec2) -> F32 {
  nearest = @joints.min_by(joint => (joint - place).length()) else panic("a spine has joints")
  (nearest - place).length() - 0.3
}

pub fn Spine.follow(edit self, body: Body, activity: Activity, seconds: F32) {
  @wave += (body.speed * 1.5 + (if activity is :feeding(_) { 3.5 } else { 0 })) * seconds
  link = length_of(body) / (joint_count - 1)
  var ahead = direction(body.heading) * -1
  @joints[0] = body.at
  for k in 1..joint_count {
    // A joint is dragged along by the one before it, and also bends toward the pose that it wants.
    dragged = (@joints[k] - @joints[k - 1]).normalize() else ahead
    wanted = ahead.rotate(direction(@bend(k, body, activity)))
    ahead = dragged.mix(wanted, saturate(seconds * (2 + body.settled * 7))).normalize_or_zero()
    @joints[k] = @joints[k - 1] + ahead * link
  }
}

// It rests in a coil, and writhes while it eats.
fn Spine.bend(self, joint: Int, body: Body, activity: Activity) -> F32 {
  along = F32(joint) / joint_count
  handedness: F32 = if body.quirk * 1000 % 2 < 1 { 1 } else { -1 }
  match activity {
    :resting => handedness * (0.2 + along * along * 0.95) * (0.6 + body.quirk * 0.4) * body.settled
    :feeding(_) => (sin(@wave - along * 7) * 0.45 + sin(@wave * 0.23) * 0.25) * body.settled
    else => 0
  }
}

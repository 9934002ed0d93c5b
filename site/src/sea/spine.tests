fn after_ten_seconds(activity: Activity) -> Spine {
  var body = Body { at: shading.vec2(20, 50), quirk: 1, is_stray: true }
  var spine = Spine { joints: [Vec2.zero(); joint_count] }
  for _ in 0..600 {
    body.move(:hagfish, activity, Vec2.zero(), 1.0 / 60.0)
    spine.follow(body, activity, 1.0 / 60.0)
  }

  spine
}

fn nose_to_tail(spine: Spine) -> F32 { (spine.joints[0] - spine.joints[joint_count - 1]).length() }

test "a hagfish stretches out to swim, and coils up to rest" {
  expect nose_to_tail(after_ten_seconds(:searching)).is_near(6.2, 0.1)
  expect nose_to_tail(after_ten_seconds(:resting)) < 6.2 / 2
}

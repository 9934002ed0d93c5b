import shading { Vec2, vec2 }
import test_tabs { BrowserTab, css, wait }
import ./looking { click, is_skin, open_sea, pixel_color, skip }

fn window(width: F32, height: F32) -> Camera {
  var lens = Camera()
  lens.resize(vec2(width, height))
  lens
}

test "in a window of any shape, a click looks at a whale and a second backs away" {
  world = World.opening()
  var lens = window(each(F32(320), 390, 800, 2000), each(F32(300), 800)), focus = Focus.nothing
  for fall in world.falls {
    focus.click(fall, edit lens)
    focus.keep_up(world, lens)
    expect focus == :whale(fall.id)
  }

  focus.click(world.falls[1], edit lens)
  expect focus == :nothing and not lens.is_close()
}

test "a whale is looked at until the view is moved right off it, or pulled back" {
  world = World.opening()
  (shift, scale, is_kept) = each(
    (F32(150), F32(1), true),
    (F32(0), F32(9), true),
    (F32(0), F32(0.8), true),
    (F32(700), F32(1), false),
    (F32(0), F32(0.4), false),
  )

  var lens = window(800, 500), focus = Focus.nothing
  focus.click(world.falls[0], edit lens)
  lens.glide(9)
  lens.drag(lens.middle(), lens.middle() + vec2(shift, 0), scale)
  focus.keep_up(world, lens)
  expect (focus == :whale(world.falls[0].id)) == is_kept
}

test "a whale that has gone isn't looked at" {
  var lens = window(800, 500), focus = Focus.nothing
  focus.click(World.opening().falls[0], edit lens)
  focus.keep_up(World.new(1), lens)
  expect focus == :nothing
}

fn click_pixel(tab: BrowserTab, pixel: Vec2) { click(tab, pixel / looking.scale) }

fn story(tab: BrowserTab) -> Text { tab.texts(css(".heading [role=status]"))[0] }

test "the view and the story go to the whale that's clicked, even from close by" with test_tabs {
  set_time_limit(10m)
  tab = open_sea()
  twin = World.opening()
  (skeleton, newer) = (twin.falls[0], twin.falls[1])
  click(tab, skeleton.whale.at)
  wait(3s)
  expect story(tab) == "Bone worms are making a red garden of the humpback whale."

  // Two fingers slide the view west, until both whales are in it.
  var lens = window(800, 500)
  lens.look_at(skeleton.whale.at, span_of(skeleton))
  lens.glide(9)
  lens.drag(vec2(100, 300), vec2(400, 300), 1)
  for finger in 1..=2 {
    tab.finger_down(css("canvas"), 100.0, 200.0 + F64(finger) * 70.0, finger: finger)
  }

  for x in 1..=10 {
    for finger in 1..=2 {
      tab.finger_move(
        css("canvas"),
        100.0 + F64(x) * 30.0,
        200.0 + F64(finger) * 70.0,
        finger: finger,
      )
    }
  }

  for finger in 1..=2 { tab.finger_up(finger: finger) }
  wait(500ms)
  expect story(tab) == "Bone worms are making a red garden of the humpback whale."

  click_pixel(tab, lens.pixel_over(newer.whale.at))
  skip(tab, 3s)
  expect story(tab) == "Hagfish are opening the humpback whale's hide."
  lens.look_at(newer.whale.at, span_of(newer))
  lens.glide(9)
  back = [F32(0.15), 0.3, 0.5, 0.7].map(along => newer.whale.to_plain(vec2(along, 0.01)))
  expect back.all(place => is_skin(pixel_color(tab, lens.pixel_over(place))))

  // It backs away to the whole plain.
  click_pixel(tab, lens.middle())
  skip(tab, 3s)
  expect back.count(place => is_skin(looking.color(tab, place))) >= 3
  expect not is_skin(pixel_color(tab, lens.middle()))
  expect tab.texts(css(".books .total dd")) == ["163,200,000"]
}

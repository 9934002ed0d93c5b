import random
import shading { Vec2, vec2 }
import test_tabs { BrowserTab, css, wait }
import ../rules/animal { Animal }
import ../sea/plain
import ./colors { color, colors_on, is_skin, is_worm, pixel_color }
import ./layout { draw_window, is_on_water, middle_of }
import ./readings { from_whales, story }
import ./viewer {
  camera_in, click, open_sea, open_undrawn, pixel_of, point, skip, tap, touch, twin_of,
}

test "in a window of any shape, a click looks at a whale and a second backs away" {
  world = World.opening()
  var lens = camera_in(each(320, 390, 800, 2000), each(300, 800)), focus = Focus.nothing
  for fall in world.falls {
    focus.click(fall, edit lens)
    focus.keep_up(world, edit lens)
    expect focus == :whale(fall.id)
  }

  focus.click(world.falls[1], edit lens)
  expect focus == :nothing and lens.closeness() == :wide
}

fn pixels_to_the_meter(lens: Camera) -> F32 { lens.middle().x * 2 / lens.shown().size.x }

test "whatever the window and the zoom, a look enlarges a whale, and backing away never does" {
  set_time_limit(5m)
  var world = World.opening(), rng = random.new(1), looks = 0, retreats = 0
  expect world.lower(:blue, vec2(110, 15)) and world.lower(:minke, vec2(20, 80))
  for _ in 0..300 {
    (width, height) = draw_window(edit rng)
    var lens = camera_in(width, height), focus = Focus.nothing
    (first, fall) = (pixels_to_the_meter(lens), world.falls[rng.below(4)])
    for _ in 0..8 {
      // A click may come after a zoom, and partway through a glide.
      lens.zoom_by([F32(1), 1, 0.625, 0.8, 1.6][rng.below(5)])
      lens.glide([F32(0), 0.05, 9][rng.below(3)])
      focus.keep_up(world, edit lens)
      focus.click(fall, edit lens)
      var after = copy lens
      after.glide(3)
      if focus == :nothing {
        expect pixels_to_the_meter(after) <= min(pixels_to_the_meter(lens), first) * 1.001
        retreats += 1
      } else {
        expect pixels_to_the_meter(after) >= first * 1.2
        looks += 1
      }
    }
  }

  expect looks > 500 and retreats > 500
}

test "a whale is looked at until the view is moved right off it, or pulled back" {
  world = World.opening()
  (shift, scale, is_kept) = each(
    (F32(150), F32(1), true),
    (F32(0), F32(9), true),
    (F32(0), F32(0.8), true),
    (F32(700), F32(1), false),
    (F32(0), F32(0.4), false),
  )

  var lens = camera_in(), focus = Focus.nothing
  focus.click(world.falls[0], edit lens)
  lens.glide(9)
  lens.drag(lens.middle(), lens.middle() + vec2(shift, 0), scale)
  focus.keep_up(world, edit lens)
  expect (focus == :whale(world.falls[0].id)) == is_kept
}

test "a whale that has gone isn't looked at" {
  var lens = camera_in(), focus = Focus.nothing
  focus.click(World.opening().falls[0], edit lens)
  focus.keep_up(World.new(1), edit lens)
  expect focus == :nothing
}

test "a whale that's taken back isn't looked at any more, and the view stays where it is" {
  var world = World.opening(), lens = camera_in(), focus = Focus.nothing
  expect world.lower(:minke, vec2(100, 20), is_viewers: true)
  looked_at = each(0, 2)
  focus.click(world.falls[looked_at], edit lens)
  before = copy lens
  expect world.take_back()
  focus.keep_up(world, edit lens)
  expect focus == (if looked_at == 0 { :whale(0) } else { :nothing }) and lens == before
}

test "in any window, a natural fall draws the view only if nothing is being watched" {
  set_time_limit(5m)
  var world = World.opening(), rng = random.new(1), moves = 0
  for place in [vec2(20, 80), vec2(140, 15)] { expect world.lower(:blue, place) }
  for _ in 0..500 {
    (width, height) = draw_window(edit rng)
    var lens = camera_in(width, height), focus = Focus.nothing
    match rng.below(3) {
      0 => focus.click(world.falls[rng.below(3)], edit lens)
      1 => focus.toggle(none, world, edit lens)
      else => {}
    }

    // The viewer may have pulled back a little, or so far that a whale is let go.
    focus.zoom_by(0.3 + F32(rng.float()), edit lens)
    lens.glide(9)
    focus.keep_up(world, edit lens)
    (watched, before) = (copy focus, copy lens)
    focus.go_to_new_whale(world.falls[3], edit lens)
    focus.keep_up(world, edit lens)
    expect focus == watched and (focus == :nothing or lens == before)
    if lens != before { moves += 1 }
  }

  expect moves > 50
}

test "once a whale has gone, a phone's view goes to the next, unless the viewer has zoomed in" {
  world = World.opening()
  scale = each(F32(1), 1.6)
  var lens = camera_in(390, 844), focus = Focus.nothing
  focus.click(world.falls[0], edit lens)
  lens.zoom_by(scale)
  lens.glide(9)
  focus.keep_up(World.new(1), edit lens)
  focus.go_to_new_whale(world.falls[1], edit lens)
  expect (lens.target() == world.falls[1].whale.at) == (scale == 1)
}

// A frame of the page, in which this many of the world's seconds pass.
fn frame(seconds: F32, edit world: World, edit focus: Focus, edit lens: Camera) {
  world.advance(seconds)
  focus.keep_up(world, edit lens)
  lens.glide(0.1)
}

test "the view keeps a swimmer in the middle, even by the plain's edge" {
  set_time_limit(5m)
  var world = World.opening()
  var lens = camera_in()
  var focus = Focus.nothing
  var at_edges = 0
  var in_the_open = 0
  id = quarry.pick(world, vec2(160, 65)) else panic("there's nobody")
  pace = each(F32(0.1), 0.5)
  focus.follow(id, world, edit lens)
  lens.glide(9)
  for _ in 0..300 {
    frame(pace, edit world, edit focus, edit lens)
    :animal(followed) = focus else panic("it was let go")

    // The view is 48 meters by 30.
    at = followed.seen.at
    expect (lens.place_under(lens.middle()) - at).length() < 0.1
    expect (lens.shown().size - vec2(48, 30)).length() < 0.1
    if at.max(vec2(24, 15)).min(plain.size - vec2(24, 15)) != at {
      at_edges += 1
    } else {
      in_the_open += 1
    }
  }

  expect at_edges > 0 and in_the_open > 0
}

fn has_starved(animal: Animal) -> Bool { animal.trip?.verdict == :starved }

test "the view and the card stay with one that has starved, when another has taken its place" {
  set_time_limit(5m)
  var world = World.opening(), ahead = World.opening()
  while not ahead.ledger.animals[..120].any(has_starved) { ahead.advance(1.25) }
  id = ahead.ledger.animals.find_where(has_starved) else panic("one has starved")

  // These are the longest frames that there are, in fast forward.
  var lens = camera_in(), focus = Focus.nothing
  focus.follow(id, world, edit lens)
  while world.time < ahead.time { frame(1.25, edit world, edit focus, edit lens) }
  lens.glide(9)
  (last, framing) = (copy focus, lens.shown())
  for count in 0..600 {
    if count == 100 { expect world.lower(:blue, vec2(25, 75)) }
    frame(1.25, edit world, edit focus, edit lens)
    expect focus == last and (lens.shown().top_left - framing.top_left).length() < 0.001
    if world.ledger.animals[id].reserve > 0 {
      expect focus is :animal(followed) and followed.seen.animal == ahead.ledger.animals[id]
      return
    }
  }

  panic("nobody took its place")
}

test "after ten minutes, a watched world is just like one that nobody watched" {
  set_time_limit(10m)
  var watched = World.opening(), alone = World.opening()
  var lens = camera_in(), focus = Focus.nothing
  for count in 0..2400 {
    if count % 13 == 0 { focus.toggle(none, watched, edit lens) }
    if count % 700 == 600 {
      expect watched.lower(:minke, watched.promising_place())
      expect alone.lower(:minke, alone.promising_place())
      watched.turn_current_by(1)
      alone.turn_current_by(1)
    }

    frame(0.25, edit watched, edit focus, edit lens)
    alone.advance(0.25)
  }

  expect watched.ledger == alone.ledger and watched.population.bodies == alone.population.bodies
}

test "the view and the story go to the whale that's clicked, even from close by" with test_tabs {
  set_time_limit(10m)
  tab = open_sea()
  twin = World.opening()
  (skeleton, newer) = (twin.falls[0], twin.falls[1])
  click(tab, pixel_of(skeleton.whale.at))
  wait(3s)
  expect story(tab) == "Bone worms are making a red garden of the humpback whale."

  // Two fingers slide the view west, until both whales are in it.
  var lens = camera_in()
  lens.look_at(skeleton.whale.at, span_of(skeleton))
  lens.glide(9)
  lens.drag(vec2(100, 300), vec2(400, 300), 1)
  for finger in 1..=2 {
    touch(tab, vec2(100, 200 + F32(finger) * 70), finger: finger)
  }

  for x in 1..=10 {
    for finger in 1..=2 {
      tab.finger_move(
        css("canvas"),
        100.0 + F64(x) * 30.0,
        200.0 + F64(finger) * 70.0,
        finger: finger,
      )
    }
  }

  for finger in 1..=2 { tab.finger_up(finger: finger) }
  wait(500ms)
  expect story(tab) == "Bone worms are making a red garden of the humpback whale."

  click(tab, lens.pixel_over(newer.whale.at))
  skip(tab, 3s)
  expect story(tab) == "Hagfish are opening the humpback whale's hide."
  lens.look_at(newer.whale.at, span_of(newer))
  lens.glide(9)
  back = [F32(0.15), 0.3, 0.5, 0.7].map(along => newer.whale.to_plain(vec2(along, 0.01)))
  expect back.all(place => is_skin(pixel_color(tab, lens.pixel_over(place))))

  // It backs away to the whole plain.
  click(tab, lens.middle())
  skip(tab, 3s)
  expect back.count(place => is_skin(color(tab, place))) >= 3
  expect not is_skin(pixel_color(tab, lens.middle()))
  expect from_whales(tab) == "163,200,000"
}

// Whether both of the first screen's whales are drawn where that screen has them.
fn shows_whole_plain(tab: BrowserTab) -> Bool {
  falls = World.opening().falls
  colors_on(tab, falls[0].whale).count(is_worm) > 5
    and colors_on(tab, falls[1].whale).count(is_skin) > 30
}

test "W pulls the view back from a whale, even if there's no room for another" with test_tabs {
  set_time_limit(10m)
  (minkes, total) = each((0, "204,000,000"), (6, "408,000,000"))
  tab = open_undrawn()
  wait(1s)
  tab.click("Minke")
  for _ in 0..minkes { tab.press("w") }
  wait(6s)
  click(tab, vec2(540, 290))
  skip(tab, 3s)
  expect story(tab) == "Bone worms are making a red garden of the humpback whale."
  expect not shows_whole_plain(tab)

  tab.press("w")
  skip(tab, 3s)
  expect shows_whole_plain(tab) and from_whales(tab) == total
  expect tab.count(css(".toast")) == (if minkes == 0 { 0 } else { 1 })
  expect minkes > 0 or story(tab) == "A minke whale is coming down."
}

test "on a phone, a natural fall leaves the view and the story with the whale" with test_tabs {
  set_time_limit(10m)
  tab = open_undrawn(390, 844, has_touch: true)
  wait(6s)
  tap(tab, vec2(195, 371))
  wait(3s)
  tab.set_frame_rate(4)
  tab.press("f")
  for _ in 0..30 {
    wait(1s)
    expect story(tab).contains("humpback")
  }

  // Its skull, red with worms, is still where the tap put it, though a blue whale has come.
  tab.press("p")
  tab.set_frame_rate(10)
  skip(tab, 500ms)
  fall = World.opening().falls[1]
  var lens = camera_in(390, 844), focus = Focus.nothing
  focus.click(fall, edit lens)
  lens.glide(9)
  skull = List.filled_by(20, k => fall.whale.to_plain(vec2(0.17 + F32(k) * 0.004, 0)))
  expect skull.count(place => is_worm(pixel_color(tab, lens.pixel_over(place)))) > 10
  tab.tap("Where the energy is")
  expect from_whales(tab) == "310,080,000"
}

// The page's pixels to the meter, from the rings on two resting animals. The twin's camera only
// says where to point.
fn scale_of(tab: BrowserTab, twin: World, lens: Camera) -> F32 {
  var places = List<Vec2>(), rings = List<Vec2>()
  for id, body in twin.population.bodies {
    pixel = lens.pixel_over(body.at)
    is_still = twin.ledger.animals[id].activity == :resting and body.settled == 1
    if not is_still or lens.keep_in_window(pixel) != pixel or not is_on_water(tab, pixel) {
      continue
    }

    if places.any(place => (place - body.at).length() < 15) { continue }
    point(tab, pixel)
    wait(500ms)
    places.push(body.at)
    rings.push(middle_of(tab.bounding_box(css(".magnifier"))))
    expect (rings[rings.size - 1] - pixel).length() < 0.5
    if rings.size == 2 { break }
  }

  (rings[1] - rings[0]).length() / (places[1] - places[0]).length()
}

test "a tap shows a whale a fifth larger, and a second brings back the first scale" with test_tabs {
  set_time_limit(10m)
  (width, height, is_blue) = each((390, 844, true), (390, 844, false), (1700, 640, true))
  tab = open_undrawn(width, height, has_touch: true)
  wait(3s)
  tab.press("p")
  if width == 390 { tab.tap("Where the energy is") }
  wait(500ms)
  var twin = twin_of(tab), lens = camera_in(width, height), focus = Focus.nothing
  tab.tap("Where the energy is")
  focus.go_to_new_whale(twin.falls[1], edit lens)
  lens.glide(9)
  if is_blue {
    tab.tap("Blue")
    tab.tap("Lower a whale")
    expect twin.lower(:blue, twin.promising_place(), is_viewers: true)
    focus.go_to_new_whale(twin.falls[2], edit lens)
  } else {
    tab.press("p")
  }

  wait(6s)
  tab.press("p")
  twin.advance(6)
  lens.glide(9)
  fall = twin.falls[twin.falls.size - 1]
  first = scale_of(tab, twin, lens)
  for is_looking in [true, false] {
    tap(tab, lens.pixel_over(fall.whale.at))
    focus.click(fall, edit lens)
    wait(3s)
    lens.glide(9)
    growth = scale_of(tab, twin, lens) / first
    expect if is_looking { growth >= 1.2 } else { (growth - 1).abs() < 0.005 }
  }
}

import random
import test_tabs { BrowserTab, css, wait }
import ./card_spot { card_space }
import ./layout { draw_window, is_in_window, is_on_water, middle_of, square_around }
import ./quarry
import ./viewer { camera_in, open_paused, open_sea, open_undrawn, pixel_of, point, touch, twin_of }

with test_tabs

test "the card gives a resting hagfish's own threshold, and goes when the pointer moves on" {
  set_time_limit(10m)
  tab = open_sea()
  tab.click("Pause")
  var twin = World.opening()
  twin.advance(0.2)
  hagfish = List
      .filled_by(64, k => k)
      .min_by(k => (twin.population.bodies[k].at - vec2(30, 60)).length())
    else 0
  animal = twin.ledger.animals[hagfish]

  point(tab, pixel_of(twin.population.bodies[hagfish].at))
  wait(200ms)
  expect tab.count(css(".note")) == 0
  wait(300ms)
  expect tab.texts(css(".note strong")) == ["Hagfish, resting"]
  expect tab.texts(css(".note span"))
    == ["{(animal.reserve + 5999) / 6000}%", "0", "{animal.threshold()}"]

  tab.hover("Pause")
  wait(200ms)
  expect tab.count(css(".note")) == 0
}

test "a press of under a second reads a rooted worm's share, and neither zooms nor lowers a whale" {
  set_time_limit(10m)
  tab = open_sea()
  twin = World.opening()
  spot = twin.falls[0].whale.to_plain(vec2(0.55, 0))
  point(tab, pixel_of(spot))
  tab.pointer_down()
  wait(900ms)
  tab.pointer_up()
  expect tab.texts(css(".note strong")) == ["Bone worm, feeding"]
  figures = tab.texts(css(".note span"))
  expect figures[2] == "10" and 10 < (figures[1].to_int() else 0) <= 70

  ring = tab.bounding_box(css(".magnifier"))
  wait(1s)
  expect tab.bounding_box(css(".magnifier")) == ring
}

// The browser's top layer, which has the open popovers, is over the rest of the page.
fn expect_readable_card(tab: BrowserTab) {
  note = tab.bounding_box(css(".note"))
  expect is_in_window(tab, note) and not tab.overflows_horizontally(css(".note"))
  expect F32(note.width) < card_space.x and F32(note.height) < card_space.y
  expect tab.count(css(":popover-open .note")) == 1
    or not tab.bounding_boxes(css(".glass, .heading")).any(box => box.overlaps(note))
  expect not note.overlaps(square_around(middle_of(tab.bounding_box(css(".magnifier"))), 10))
}

test "the card of an amphipod that's just below the books can be read" {
  set_time_limit(10m)
  (width, height, pixel) = each((1024, 640, vec2(984, 363)), (1280, 720, vec2(1240, 400)))
  tab = open_paused(width, height)
  point(tab, pixel)
  wait(500ms)
  expect tab.texts(css(".note strong")) == ["Amphipod, resting"]
  expect width != 1024 or tab.texts(css(".note span"))[0] == "64%"
  expect_readable_card(tab)
}

test "the card goes after 45 seconds, and a tremor doesn't bring it back, though a move does" {
  set_time_limit(10m)
  tab = open_paused(1024, 640)
  point(tab, vec2(984, 363))
  wait(44s)
  expect tab.texts(css(".note strong")) == ["Amphipod, resting"]
  wait(2s)
  expect tab.count(css(".note")) == 0

  point(tab, vec2(986, 363))
  wait(1s)
  expect tab.count(css(".note")) == 0
  point(tab, vec2(900, 450))
  point(tab, vec2(984, 363))
  wait(500ms)
  expect tab.texts(css(".note strong")) == ["Amphipod, resting"]
}

test "in a window 320 wide, the card of a hagfish in the middle can be read" {
  set_time_limit(10m)
  tab = open_paused(320, 568, has_touch: true)
  touch(tab, vec2(158, 150))
  wait(700ms)
  expect tab.texts(css(".note strong")) == ["Hagfish, resting"]
  expect tab.has_text(css(".note"), "Sets out above") and tab.texts(css(".note span"))[2] == "497"
  expect_readable_card(tab)
}

test "in any window, any animal's card can be read, and neither hides it nor takes a click" {
  set_time_limit(10m)
  zooms = each(0, 4)
  tab = open_paused()
  twin = twin_of(tab)
  var rng = random.new(zooms), lens = camera_in(), cards = 0, hagfish = 0
  for _ in 0..zooms {
    tab.press("i")
    lens.zoom_by(1.6)
  }

  wait(4s)
  lens.glide(9)
  for _ in 0..25 {
    (width, height) = draw_window(edit rng)
    tab.resize(width, height)
    lens.resize(vec2(F32(width), F32(height)))
    pixels = twin.population.bodies.map(body => lens.pixel_over(body.at))
    heads = pixels[..twin.population.spines.size].filter(at => lens.keep_in_window(at) == at)
    all = pixels.filter(at => lens.keep_in_window(at) == at)
    for pixel in rng.sample(all, 2) + rng.sample(heads, 1) {
      id = specimen.nearest(twin, lens.place_under(pixel), 0.1) else continue
      if not is_on_water(tab, pixel) { continue }
      point(tab, pixel)
      wait(500ms)
      expect_readable_card(tab)
      cards += 1

      // Only a short window that's zoomed far in has no room above or below a whole hagfish.
      note = tab.bounding_box(css(".note"))
      if twin.population.spines.get(id) is some(spine) and (zooms == 0 or height > 600) {
        expect not spine.joints.any(
          joint => note.overlaps(square_around(lens.pixel_over(joint), 2))
        )
        hagfish += 1
      }

      // This step fails if the card is in the pointer's way.
      under = vec2(F32(note.x) + 40, F32(note.y) + 40)
      if is_on_water(tab, under) { point(tab, under) }
    }
  }

  expect cards > 20 and hagfish > 0
}

test "the card of a swimmer can be read for as long as it shows, even once it's out of the window" {
  set_time_limit(10m)
  tab = open_undrawn()
  wait(12s)
  tab.press("p")
  wait(500ms)
  twin = twin_of(tab)
  var lens = camera_in(), frames_outside = 0
  for _ in 0..3 {
    tab.press("i")
    lens.zoom_by(1.6)
  }

  wait(4s)
  lens.glide(9)
  id = quarry.pick(twin, lens.target()) else panic("there's nobody")
  pixel = lens.pixel_over(twin.population.bodies[id].at)
  point(tab, pixel)
  wait(500ms)
  tab.press("f")
  for _ in 0..40 {
    wait(100ms)
    expect_readable_card(tab)
    if not is_in_window(tab, tab.bounding_box(css(".magnifier"))) { frames_outside += 1 }
  }

  expect 0 < frames_outside < 40
}

test "the card doesn't stay behind the field guide" {
  set_time_limit(10m)
  tab = open_paused()
  for _ in 0..9 { tab.press("right") }
  for _ in 0..2 { tab.press("down") }
  wait(500ms)
  expect tab.count(css(".note")) == 1
  tab.press("?")
  wait(500ms)
  expect tab.is_visible("Close") and tab.count(css(".note")) == 0
}

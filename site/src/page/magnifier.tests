import test_tabs { BrowserTab, css, wait }
import ./looking { is_in_window, open_paused, open_sea, point }

with test_tabs

test "the card gives a resting hagfish's own threshold, and goes when the pointer moves on" {
  set_time_limit(10m)
  tab = open_sea()
  tab.click("Pause")
  var twin = World.opening()
  twin.advance(0.2)
  hagfish = List
      .filled_by(64, k => k)
      .min_by(k => (twin.population.bodies[k].at - vec2(30, 60)).length())
    else 0
  animal = twin.ledger.animals[hagfish]

  point(tab, twin.population.bodies[hagfish].at)
  wait(200ms)
  expect tab.count(css(".note")) == 0
  wait(300ms)
  expect tab.texts(css(".note strong")) == ["Hagfish, resting"]
  expect tab.texts(css(".note span"))
    == ["{(animal.reserve + 5999) / 6000}%", "0", "{animal.threshold()}"]

  tab.hover("Pause")
  wait(200ms)
  expect tab.count(css(".note")) == 0
}

test "a press of under a second reads a rooted worm's share, and neither zooms nor lowers a whale" {
  set_time_limit(10m)
  tab = open_sea()
  twin = World.opening()
  spot = twin.falls[0].whale.to_plain(vec2(0.55, 0))
  point(tab, spot)
  tab.pointer_down()
  wait(900ms)
  tab.pointer_up()
  expect tab.texts(css(".note strong")) == ["Bone worm, feeding"]
  figures = tab.texts(css(".note span"))
  expect figures[2] == "10" and 10 < (figures[1].to_int() else 0) <= 70

  ring = tab.bounding_box(css(".magnifier"))
  wait(1s)
  expect tab.bounding_box(css(".magnifier")) == ring
}

// The browser's top layer, which has the open popovers, is over the rest of the page.
fn expect_readable_card(tab: BrowserTab) {
  note = tab.bounding_box(css(".note"))
  expect is_in_window(tab, note) and not tab.overflows_horizontally(css(".note"))
  expect tab.count(css(":popover-open .note")) == 1
    or not tab.bounding_boxes(css(".glass, .heading")).any(box => box.overlaps(note))
  expect not note.overlaps(tab.bounding_box(css(".magnifier")))
}

test "the card of an amphipod that's just below the books can be read" {
  set_time_limit(10m)
  (width, height, x, y) = each((1024, 640, 984.0, 363.0), (1280, 720, 1240.0, 400.0))
  tab = open_paused(width, height)
  tab.point_at(css("canvas"), x, y)
  wait(500ms)
  expect tab.texts(css(".note strong")) == ["Amphipod, resting"]
  expect width != 1024 or tab.texts(css(".note span"))[0] == "64%"
  expect_readable_card(tab)
}

test "in a window 320 wide, the card of a hagfish in the middle can be read" {
  set_time_limit(10m)
  tab = open_paused(320, 568, has_touch: true)
  tab.finger_down(css("canvas"), 158.0, 150.0)
  wait(700ms)
  expect tab.texts(css(".note strong")) == ["Hagfish, resting"]
  expect tab.has_text(css(".note"), "Sets out above") and tab.texts(css(".note span"))[2] == "497"
  expect_readable_card(tab)
}

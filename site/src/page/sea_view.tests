import test_tabs { css, wait }
import ./colors { is_skin, pixel_color }
import ./layout { middle_of }
import ./readings { from_whales }
import ./viewer { open_paused, open_sea, point, skip, touch }

with test_tabs

test "a pinch zooms about its middle, and neither turns the current nor lowers a whale" {
  set_time_limit(10m)
  tab = open_sea()
  before = from_whales(tab)
  touch(tab, vec2(280, 380), finger: 1)
  touch(tab, vec2(280, 340), finger: 2)
  tab.finger_move(css("canvas"), 280.0, 400.0, finger: 1)
  tab.finger_move(css("canvas"), 280.0, 320.0, finger: 2)
  tab.finger_up(finger: 1)
  tab.finger_up(finger: 2)
  skip(tab, 5s)
  expect from_whales(tab) == before
  expect tab.name_of(css(".compass")) == "The current flows east"

  // Its back was at (242, 245) and the mud by its flipper at (275, 290). Both are now twice as far
  // from (280, 360).
  expect is_skin(pixel_color(tab, vec2(205, 130))) and not is_skin(pixel_color(tab, vec2(270, 220)))
}

test "a drag with Shift moves the view, and neither turns the current nor lowers a whale" {
  set_time_limit(10m)
  tab = open_paused()
  tab.press("i")
  wait(3s)
  point(tab, vec2(500, 314))
  wait(500ms)
  (card, ring) = (tab.texts(css(".note :is(strong, p)")), tab.bounding_box(css(".magnifier")))
  expect card[0] == "Amphipod, resting" and card.last() == "Sets out above 180"

  tab.key_down("shift")
  point(tab, vec2(400, 380))
  tab.pointer_down()
  point(tab, vec2(300, 360))
  tab.pointer_up()
  tab.key_up("shift")
  point(tab, vec2(400, 294))
  wait(500ms)
  expect tab.texts(css(".note :is(strong, p)")) == card
  moved_by = middle_of(tab.bounding_box(css(".magnifier"))) - middle_of(ring)
  expect (moved_by - vec2(-100, -20)).length() < 0.5

  tab.press("p")
  wait(3s)
  expect tab.name_of(css(".compass")) == "The current flows east"
  expect from_whales(tab) == "163,200,000"
}

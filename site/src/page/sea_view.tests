import test_tabs { css }
import ./colors { is_skin, pixel_color }
import ./readings { from_whales }
import ./viewer { open_sea, skip, touch }

with test_tabs

test "a pinch zooms about its middle, and neither turns the current nor lowers a whale" {
  set_time_limit(10m)
  tab = open_sea()
  before = from_whales(tab)
  touch(tab, vec2(280, 380), finger: 1)
  touch(tab, vec2(280, 340), finger: 2)
  tab.finger_move(css("canvas"), 280.0, 400.0, finger: 1)
  tab.finger_move(css("canvas"), 280.0, 320.0, finger: 2)
  tab.finger_up(finger: 1)
  tab.finger_up(finger: 2)
  skip(tab, 5s)
  expect from_whales(tab) == before
  expect tab.name_of(css(".compass")) == "The current flows east"

  // Its back was at (242, 245) and the mud by its flipper at (275, 290). Both are now twice as far
  // from (280, 360).
  expect is_skin(pixel_color(tab, vec2(205, 130))) and not is_skin(pixel_color(tab, vec2(270, 220)))
}

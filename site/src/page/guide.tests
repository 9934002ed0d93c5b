import test_tabs { css, wait }
import ./looking { open_sea }

with test_tabs

test "the guide lists the keys, and its switch stops the tide" {
  set_time_limit(10m)
  tab = open_sea()
  tab.press("?")
  expect tab.texts(css(".guide li b")) == ["Hagfish", "Amphipods", "Bone worms"]
  expect tab.has_text(css(".guide .shortcuts"), "Turn the current left")
  tab.click("Tides and natural falls")
  tab.click("Close")
  expect tab.count(css(".guide")) == 0

  tab.set_frame_rate(4)
  tab.click("Fast forward")
  wait(20s)
  expect tab.name_of(css(".compass")) == "The current flows east"

  tab.click("Field guide")
  tab.click("Tides and natural falls")
  tab.press("escape")
  wait(20s)
  expect tab.name_of(css(".compass")) != "The current flows east"
}

import test_tabs { css, wait }
import ./layout { is_in_window, lies_within }
import ./readings { energy_figures, from_whales, story }
import ./viewer { open_sea, open_undrawn }

with test_tabs

test "the guide lists the keys, and its switch stops the tide" {
  set_time_limit(10m)
  tab = open_sea()
  tab.press("?")
  expect tab.texts(css(".guide .swatched b")) == ["Hagfish", "Amphipods", "Bone worms"]
  expect tab.has_text(css(".guide .shortcuts"), "Turn the current left")
  tab.click("Tides and natural falls")
  tab.click("Close")
  expect tab.count(css(".guide")) == 0

  tab.set_frame_rate(4)
  tab.click("Fast forward")
  wait(20s)
  expect tab.name_of(css(".compass")) == "The current flows east"

  tab.click("Field guide")
  tab.click("Tides and natural falls")
  tab.press("escape")
  wait(20s)
  expect tab.name_of(css(".compass")) != "The current flows east"
}

test "with natural falls switched off, the last whale sinks into the mud and no other comes" {
  set_time_limit(10m)
  tab = open_undrawn()
  wait(1s)
  tab.press("?")
  tab.click("Tides and natural falls")
  tab.click("Close")
  tab.set_frame_rate(4)
  tab.press("f")
  var told = List<Text>()
  for _ in 0..150 {
    wait(1s)
    line = story(tab)
    if told.last() != line { told.push(line) }
  }

  expect told[told.size - 2..] == [
    "The last of the humpback whale is sinking into the mud.",
    "Nothing has fallen for a long time. Everyone waits.",
  ]

  expect energy_figures(tab)[..3] == [0, 0, 0] and from_whales(tab) == "163,200,000"
}

test "the guide gives each animal's color and its smell's, and explains the verdicts" {
  set_time_limit(10m)
  tab = open_sea()
  tab.press("?")
  expect tab.texts(css(".guide .swatched")) == [
    "Hagfish are lilac. They follow the green smell, and open the hide.",
    "Amphipods are gold. They follow the amber smell, and clean the flesh.",
    "Bone worms are red. They follow the violet smell, and root in the bones.",
  ]

  expect tab.texts(css(".guide .smell")) == ["green smell", "amber smell", "violet smell"]
  expect tab.texts(css(".verdicts b")) == ["Paid:", "Lost:", "Starved:"]
  expect tab.has_text(css(".guide .shortcuts"), "Follow")
  expect tab.has_text(css(".guide .shortcuts"), "Take back")
    and tab.is_visible("Taking a whale back")
}

test "in a window of any shape, Close and the tide's switch are in view, and the rest scrolls" {
  set_time_limit(10m)
  tab = open_sea(has_touch: true)
  tab.press("?")
  for (width, height) in [(320, 300), (320, 568), (390, 800), (667, 375), (1280, 800)] {
    tab.resize(width, height)
    guide = tab.bounding_box(css(".guide"))
    expect is_in_window(tab, guide)
    for scroll in [-5000.0, 5000.0] {
      tab.scroll_by(css(".pages"), 0.0, scroll)
      expect tab.bounding_boxes(css(".guide footer > *")).all(box => lies_within(box, guide))
    }

    keys = tab.bounding_box(css(".guide .shortcuts"))
    expect keys.y + keys.height <= tab.bounding_box(css(".guide footer")).y
  }
}

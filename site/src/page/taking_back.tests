// Taking a whale back, as the viewer does it.
import shading { vec2 }
import test_tabs { BrowserTab, becomes_true, css, wait }
import ./readings { from_whales, is_paused, story }
import ./viewer { click, open_sea, open_undrawn, pixel_of }

with test_tabs

test "on the first screen, U does nothing" {
  set_time_limit(10m)
  tab = open_sea()
  expect tab.is_disabled("Take back")
  tab.press("u")
  wait(500ms)
  expect from_whales(tab) == "163,200,000" and story(tab) == "A humpback whale is coming down."
  wait(4s)
  expect story(tab) == "Hagfish are opening the humpback whale's hide."
  expect from_whales(tab) == "163,200,000"
}

test "U takes back a whale that a click or a key lowered, and the books drop it in one frame" {
  set_time_limit(10m)
  tab = open_sea()
  tab.click("Blue")
  for way in ["click", "w", "c"] {
    if way == "click" { click(tab, pixel_of(vec2(100, 22))) } else { tab.press(way) }
    wait(2s)
    expect from_whales(tab) == "310,080,000" and not tab.is_disabled("Take back")
    tab.press("u")
    wait(100ms)
    expect from_whales(tab) == "163,200,000" and story(tab) == "The blue whale is going back up."
    expect tab.is_disabled("Take back")
    wait(1900ms)
    expect story(tab).contains("humpback")
  }
}

test "the button takes back the newest and then the one before, and leaves the keys working" {
  set_time_limit(10m)
  tab = open_sea()
  for species in ["Minke", "Humpback"] {
    tab.click(species)
    tab.click("Lower a whale")
    wait(1s)
  }

  tab.click("Take back")
  wait(100ms)
  expect from_whales(tab) == "204,000,000" and story(tab) == "The humpback whale is going back up."
  tab.click("Take back")
  wait(100ms)
  expect from_whales(tab) == "163,200,000" and story(tab) == "The minke whale is going back up."
  expect tab.is_disabled("Take back")
  tab.press("w")
  wait(400ms)
  expect from_whales(tab) == "244,800,000"
}

test "the sixth minke that's taken back makes room for another in two seconds" {
  set_time_limit(10m)
  tab = open_sea()
  tab.click("Minke")
  for _ in 0..7 {
    tab.press("w")
    wait(200ms)
  }

  expect from_whales(tab) == "408,000,000" and tab.count(css(".toast")) == 1
  tab.press("u")
  wait(2s)
  expect from_whales(tab) == "367,200,000"
  tab.click("Lower a whale")
  wait(400ms)
  expect from_whales(tab) == "408,000,000" and story(tab) == "A minke whale is coming down."
}

test "taking a whale back ends a pause, but U with none to take doesn't" {
  set_time_limit(10m)
  tab = open_sea()
  tab.press("w")
  wait(1s)
  tab.press("p")
  wait(500ms)
  expect is_paused(tab)
  tab.press("u")
  wait(100ms)
  expect not is_paused(tab) and story(tab) == "The humpback whale is going back up."
  wait(1900ms)
  expect story(tab) != "The humpback whale is going back up."

  tab.press("p")
  tab.press("u")
  wait(500ms)
  expect is_paused(tab)
}

test "a key that's held down takes back one whale, be it U or Enter on the button" {
  set_time_limit(10m)
  tab = open_sea()
  for _ in 0..4 { tab.press("w") }
  wait(200ms)
  tab.click("Take back")
  for (key, left) in [("enter", "326,400,000"), ("u", "244,800,000")] {
    tab.key_down(key)
    for _ in 0..5 { tab.key_repeat(key) }
    tab.key_up(key)
    wait(500ms)
    expect from_whales(tab) == left
  }
}

test "U doesn't take back a whale that came down by itself" {
  set_time_limit(10m)
  tab = open_sea()
  tab.set_frame_rate(4)
  tab.press("f")
  expect becomes_true(60s, () => from_whales(tab) != "163,200,000")
  tab.press("f")
  expect tab.is_disabled("Take back")
  tab.press("u")
  wait(500ms)
  expect from_whales(tab) == "310,080,000" and story(tab) == "A blue whale is coming down."
}

test "on a phone, Take back can be tapped at once after a refusal" {
  set_time_limit(10m)
  tab = open_undrawn(390, 844, has_touch: true)
  wait(1s)
  tab.tap("Minke")
  for _ in 0..7 {
    tab.tap("Lower a whale")
    wait(200ms)
  }

  notice = tab.bounding_box(css(".toast"))
  expect not tab.bounding_boxes(css(".dock button")).any(box => box.overlaps(notice))
  tab.tap("Take back")
  wait(100ms)
  expect story(tab) == "The minke whale is going back up."
  tab.tap("Where the energy is")
  expect from_whales(tab) == "367,200,000"
}

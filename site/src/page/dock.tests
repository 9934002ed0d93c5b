import test_tabs { css, wait }
import ./readings { from_whales }
import ./viewer { open_paused, open_sea }

with test_tabs

test "a heading is named by the nearest point of the compass" {
  expect [F32(0.3), 0.5, -1.6, 3.1, -3.1, 6.2].map(heading => Text(compass_point(heading)))
    == ["east", "southeast", "north", "west", "west", "east"]
}

test "the buttons and the keys turn the current, but not while it's paused" {
  set_time_limit(10m)
  tab = open_sea()
  expect tab.name_of(css(".compass")) == "The current flows east"
  tab.click("Turn the current right")
  tab.press("d")
  wait(2s)
  expect tab.name_of(css(".compass")) == "The current flows south"

  tab.press("p")
  tab.click("Turn the current left")
  wait(2s)
  expect tab.name_of(css(".compass")) == "The current flows south"
  tab.click("Pause")
  wait(2s)
  expect tab.name_of(css(".compass")) == "The current flows southeast"
}

test "a key that's held down keeps the current turning its way" {
  set_time_limit(10m)
  tab = open_sea()
  tab.key_down("d")
  for _ in 0..26 {
    tab.key_repeat("d")
    wait(50ms)
  }

  tab.key_up("d")
  expect tab.name_of(css(".compass")) == "The current flows south"
}

test "the viewer is told when there's no room for another whale" {
  set_time_limit(10m)
  tab = open_sea()
  tab.click("Lower a whale")
  wait(200ms)
  expect tab.count(css(".toast")) == 0
  for _ in 0..6 { tab.click("Lower a whale") }
  wait(200ms)
  expect tab.has_text(
    css(".toasts"),
    "There's no room for a humpback whale until an old one has gone.",
  )
}

test "the key lowers six blue whales, and the books gain nothing from the seventh" {
  set_time_limit(10m)
  tab = open_sea()
  tab.click("Blue")
  for count in 1..=7 {
    expect tab.count(css(".toast")) == 0
    tab.press("w")
    wait(400ms)
    total = 163_200_000 + min(count, 6) * 146_880_000
    expect from_whales(tab) == total.with_commas()
  }

  expect tab.has_text(css(".toasts"), "There's no room for a blue whale until an old one has gone.")
}

test "a key that's held down on a plain with no room has it searched just once in a frame" {
  set_time_limit(10m)
  tab = open_sea()

  // A test's tab has a frame after each step. But while it has no GPU, orders wait for one frame.
  tab.lose_gpu(missing_for: 1s)
  wait(100ms)
  tab.key_down("w")
  for _ in 0..8 { tab.key_repeat("w") }
  tab.key_up("w")
  wait(3s)
  expect from_whales(tab) == "652,800,000"
  expect tab.count(css(".toast")) == 1
}

test "Take back has a caption from 900 pixels wide, and Follow from 760" {
  set_time_limit(10m)
  tab = open_paused()
  for width in [900, 899, 760, 759] {
    tab.resize(width, 600)
    expect tab.is_visible(css(".caption", text: "Take back")) == (width >= 900)
    expect tab.is_visible(css(".caption", text: "Follow")) == (width >= 760)
  }
}

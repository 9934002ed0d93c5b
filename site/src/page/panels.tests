import shading { vec2 }
import test_tabs { BrowserTab, css, wait }
import ../sea/world { World }
import ./colors { is_skin, pixel_color }
import ./layout { expect_apart_in_window, sweep_windows }
import ./readings { energy_figures, story }
import ./viewer { open_paused, open_sea, open_undrawn }

with test_tabs

test "the books balance, and take in the chosen whale" {
  set_time_limit(10m)
  tab = open_sea()
  expect tab.texts(css(".books dt")) == [
    "In hide", "In flesh", "In bone", "In animals", "Spent", "From whales", "From stray animals",
  ]

  // One humpback is whole, and the other is down to its bones.
  before = energy_figures(tab)
  expect before[..2] == [16_800_000, 43_200_000] and before[5] == 2 * 81_600_000
  expect before[..5].sum() == before[5] + before[6]
  expect story(tab) == "A humpback whale is coming down."

  tab.click("Minke")
  tab.click("Lower a whale")
  wait(1s)
  after = energy_figures(tab)
  expect after[0] == before[0] + 8_400_000 and after[5] == before[5] + 40_800_000
  expect after[..5].sum() == after[5] + after[6] and after[4] > before[4]
  expect story(tab) == "A minke whale is coming down."
}

test "the bar is shared by the energy that's left, and what's spent only has its figure" {
  set_time_limit(10m)
  tab = open_sea()
  tab.click("Pause")
  wait(500ms)
  (figures, parts) = (energy_figures(tab), tab.bounding_boxes(css(".bar > span")))
  expect parts.size == 4 and figures[4] > 50_000_000
  room = tab.bounding_box(css(".bar")).width - 3.0
  for k, part in parts {
    expect (part.width - room * F64(figures[k]) / F64(figures[..4].sum())).abs() < 0.5
  }
}

test "the census counts the hagfish, who are soon feeding in fast forward" {
  set_time_limit(10m)
  tab = open_sea()
  tab.click("Fast forward")
  expect tab.texts(css(".books .name")) == ["Hagfish", "Amphipods", "Bone worms"]
  expect tab.texts(css(".of-hagfish .feeding")) == ["0 feeding"]

  // There are 64 at rest, and some of the 22 that left the old whale are still on their way.
  var twin = World.opening()
  twin.advance(0.1)
  leaving =
    twin.ledger.animals.count(animal => animal.kind == :hagfish and animal.activity == :leaving)
  expect leaving > 0
  expect tab.texts(css(".of-hagfish small")) == ["{86 - leaving} rest · {leaving} swim · 0 starved"]
  wait(3s)
  expect tab.texts(css(".of-hagfish .feeding")) != ["0 feeding"]
  expect story(tab) == "Hagfish are opening the humpback whale's hide."
}

test "left alone, the first whale goes through to its red garden as README.md says" {
  set_time_limit(10m)
  tab = open_undrawn()
  tab.set_frame_rate(4)
  tab.press("f")

  // These end 15, 60 and 90 of the world's seconds in.
  for (time, line) in [
    (3s, "Hagfish are opening the humpback whale's hide."),
    (9s, "Amphipods are cleaning the flesh from the humpback whale."),
    (6s, "Bone worms are making a red garden of the humpback whale."),
  ] {
    wait(time)
    expect story(tab) == line
  }
}

test "on a phone, the books start closed, the controls fit, and the view moves to the whale" {
  set_time_limit(10m)
  tab = open_sea(5s, width: 390, height: 800)
  expect tab.is_visible("Where the energy is") and not tab.is_visible("In hide")
  expect_apart_in_window(tab, tab.bounding_boxes(css(".glass, .heading")))
  expect is_skin(pixel_color(tab, vec2(195, 44 * 8)))
  tab.click("Where the energy is")
  expect tab.is_visible("In hide")
}

test "on a phone that's on its side, the books can be closed again" {
  set_time_limit(10m)
  tab = open_sea(width: 667, height: 375)
  tab.click("Where the energy is")
  expect tab.is_visible("In hide") and tab.bounding_box(css(".books > summary")).y >= 0.0
  tab.click("Where the energy is")
  expect not tab.is_visible("In hide")
}

test "in a window of any shape, the books and the controls are in view and clear of each other" {
  set_time_limit(10m)
  tab = open_sea()
  sweep_windows(tab, _ => expect_apart_in_window(tab, tab.bounding_boxes(css(".glass"))))
}

test "in a window that has shrunk, following closes the books unless the viewer opened them" {
  set_time_limit(10m)
  (target, clicks) = each(("Gambles", 0), ("Gambles", 1), ("Where the energy is", 2))
  tab = open_paused()
  for _ in 0..clicks { tab.click(target) }
  tab.resize(390, 844)
  wait(200ms)
  expect tab.is_visible("In hide")
  tab.press("g")
  wait(200ms)
  expect tab.is_visible("In hide") == (clicks > 0)
  tab.click("Where the energy is")
  wait(200ms)
  expect tab.is_visible("In hide") == (clicks == 0)
}

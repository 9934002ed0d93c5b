// Where the notices of a refusal lie.
import random
import test_tabs { BrowserTab, css, wait }
import ./layout { draw_window, is_followed_in_sight, is_in_window }
import ./viewer { open_undrawn }

with test_tabs

fn open_full_plain(width: Int, height: Int, has_touch: Bool) -> BrowserTab {
  tab = open_undrawn(width, height, has_touch)
  wait(1s)
  tab.click("Minke")
  for _ in 0..6 { tab.press("w") }
  tab.press("p")
  tab
}

fn expect_notices_clear(tab: BrowserTab, kept_clear: Str) {
  boxes = tab.bounding_boxes(css(kept_clear))
  for notice in tab.bounding_boxes(css(".toast")) {
    expect is_in_window(tab, notice) and not boxes.any(box => box.overlaps(notice))
  }
}

test "after three refusals, every notice is in the window and every control can be pressed" {
  set_time_limit(10m)
  (width, height) = each((320, 300), (390, 844), (844, 390), (1280, 800))
  tab = open_full_plain(width, height, has_touch: width < 1000)
  for species in ["Minke", "Humpback", "Blue"] {
    tab.click(species)
    tab.click("Lower a whale")
    wait(400ms)
  }

  expect tab.has_text(css(".toast"), "There's no room for a blue whale")
  expect_notices_clear(tab, ".dock button, .compass, summary")
  for label in ["Where the energy is", "Take back", "Turn the current left", "Zoom in", "Follow"] {
    tab.click(label)
  }
}

test "from 760 by 800 up three notices show, and in less the newest takes the title's place" {
  set_time_limit(10m)
  (width, height, is_large) = each((760, 800, true), (759, 800, false), (760, 799, false))
  tab = open_full_plain(width, height, has_touch: false)
  for species in ["Minke", "Humpback", "Blue"] {
    tab.click(species)
    tab.press("w")
    wait(400ms)
  }

  for name in ["minke", "humpback", "blue"] {
    expect tab.has_text(css(".toasts"), "There's no room for a {name} whale")
      == (is_large or name == "blue")
  }

  expect tab.is_visible("A Whale Comes Down") == is_large
  wait(7s)
  expect tab.count(css(".toast")) == 0 and tab.is_visible("A Whale Comes Down")
}

test "in any window, with anything open, no notice is cut off or lies on a control" {
  set_time_limit(10m)
  has_touch = each(false, true)
  tab = open_full_plain(800, 500, has_touch)
  tab.click("Humpback")
  var rng = random.new(if has_touch { 1 } else { 2 })

  // The books are tried open with Gambles, closed and open, and each way while following.
  books = "Where the energy is"
  for label in ["Gambles", books, "Follow", books, "Gambles", "Follow"] {
    tab.resize(1280, 800)
    tab.click(label)
    wait(2s)
    for _ in 0..6 {
      (width, height) = draw_window(edit rng)
      tab.resize(width, height)
      for _ in 0..=rng.below(4) { tab.press("w") }
      wait(300ms)
      expect_notices_clear(tab, ".dock button, .compass, summary, .followed")
      if tab.count(css(".ring")) > 0 and not tab.is_visible("In hide") {
        expect is_followed_in_sight(tab)
      }

      tab.press("?")
      expect_notices_clear(tab, ".guide footer :is(label, button), .dock button, summary")
      tab.click("Close")
    }
  }
}

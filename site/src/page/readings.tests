// Helpers that read the page's words and figures.
import test_tabs { BrowserTab, css }

pub fn story(tab: BrowserTab) -> Text { only_text(tab, ".heading [role=status]") }

pub fn from_whales(tab: BrowserTab) -> Text { only_text(tab, ".books .total dd") }

// The five places where energy can be, and then what came from whales and from strays.
pub fn energy_figures(tab: BrowserTab) -> List<Int> { tab.texts(css(".books dd")).map(number) }

pub fn is_paused(tab: BrowserTab) -> Bool { tab.attribute("Pause", "aria-pressed") == "true" }

pub fn is_following(tab: BrowserTab) -> Bool {
  is_pressed = tab.attribute("Follow", "aria-pressed") == "true"
  expect tab.count(css(".followed")) == (if is_pressed { 1 } else { 0 })
  is_pressed
}

fn only_text(tab: BrowserTab, selector: Str) -> Text {
  texts = tab.texts(css(selector))
  expect texts.size == 1
  texts[0]
}

fn number(text: Str) -> Int {
  text.replace(",", "").to_int() else panic("{text} isn't a number")
}

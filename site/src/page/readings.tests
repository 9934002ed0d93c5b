// Helpers that read the page's words and figures.
import test_tabs { BrowserTab, css }

pub fn story(tab: BrowserTab) -> Text { tab.texts(css(".heading [role=status]"))[0] }

pub fn number(text: Str) -> Int {
  text.replace(",", "").to_int() else panic("{text} isn't a number")
}

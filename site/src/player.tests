// What the page tests share. Their figures were worked out apart from the page, by trigonometry.
import test_tabs { BrowserTab, css, open_blank_tab }

// The frame rate is low because every frame has to be drawn.
pub fn open_studio() -> BrowserTab {
  tab = open_blank_tab()
  tab.set_frame_rate(4)
  tab.visit("/")
  tab
}

pub fn play(tab: BrowserTab, text: Str) {
  for word in text.words() {
    tab.type("Your word", word)
    tab.press_in("Your word", "enter")
  }
}

pub fn reading(tab: BrowserTab, selector: Str) -> Text { tab.texts(css(selector)).join(" | ") }

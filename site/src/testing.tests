// What the page tests share.
import test_tabs { BrowserTab, css, open_tab }

// With few frames the tests are quicker, and the water moves just the same.
pub fn open() -> BrowserTab {
  tab = open_tab("/")
  tab.set_frame_rate(5)
  tab
}

// The figures in a list, with liters read as milliliters.
pub fn numbers(tab: BrowserTab, list: Str) -> List<Int> {
  tab.texts(css("{list} dd")).map(text => {
    text.replace(" L", "").replace(".", "").replace(",", "").to_int() else panic("that's no number")
  })
}

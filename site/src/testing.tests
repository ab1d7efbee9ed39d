// What the page tests share.
import test_tabs { BrowserTab, open_tab }

// With few frames the tests are quicker, and the water moves just the same.
pub fn open() -> BrowserTab {
  tab = open_tab("/")
  tab.set_frame_rate(5)
  tab
}

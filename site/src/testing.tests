// What the page tests share.
import test_tabs { BrowserTab, open_tab }
import ./audio/synth { Cue }
import ./output { Output }

pub data SilentOutput {}

pub SilentOutput is Output {
  fn start(self) {}
  fn stop(self) {}
  fn play(self, _cue: Cue) {}
}

// With few frames the tests are quicker, and the water moves just the same.
pub fn open() -> BrowserTab {
  tab = open_tab("/")
  tab.set_frame_rate(5)
  tab
}

// How a page test reads the page's words and figures.
import test_tabs { BrowserTab, css, role }
import ../rules/buckets { Bucket }
import ../rules/water { Tally }

// Where the rain is, in milliliters.
pub fn ledger(tab: BrowserTab) -> Tally {
  [on_awning, in_buckets, on_ground, fallen] =
    numbers(tab, ".ledger") else panic("it has four figures")
  Tally { fallen, on_awning, in_buckets, on_ground }
}

// How many of the latest drops were bright, dull and soft.
pub fn drop_counts(tab: BrowserTab) -> List<Int> { numbers(tab, ".drumming") }

// The figures in a list, with liters read as milliliters.
fn numbers(tab: BrowserTab, list: Str) -> List<Int> {
  tab.texts(css("{list} dd")).map(text => {
    text.replace(" L", "").replace(".", "").replace(",", "").to_int() else panic("that's no number")
  })
}

// The labels of the red, yellow, green and white buckets.
pub fn labels(tab: BrowserTab) -> List<Text> { tab.texts(css(".buckets span")) }

pub fn label_of(tab: BrowserTab, bucket: Bucket) -> Text {
  tab.texts(css("#bucket-{bucket.name}"))[0]
}

pub fn rain_word(tab: BrowserTab) -> Text { tab.texts(css(".slider span"))[0] }

pub fn time_left(tab: BrowserTab) -> List<Text> { tab.texts(role(:timer)) }

// Whether the three controls that let the page play by itself are all off.
pub fn is_all_off(tab: BrowserTab) -> Bool {
  not tab.is_checked("Passing showers")
    and not tab.is_checked("Buckets tip when full")
    and tab.value("Rain ends in") == "endless"
    and time_left(tab).is_empty()
}

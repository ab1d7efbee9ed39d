import test_tabs { BrowserTab, css, wait }
import ./testing { numbers, open }

with test_tabs

test "the ledger adds up through a downpour" {
  set_time_limit(120s)
  tab = open()
  tab.type("Rain", "100")
  for _ in 0..12 {
    wait(1s)
    shown = numbers(tab, ".ledger")
    expect shown[..3].sum() == shown[3]
  }

  expect numbers(tab, ".ledger").all(amount => amount > 500)
  for color in ["red", "yellow", "green", "white"] { tab.click("Tip out the {color} bucket") }
  expect tab.texts(css(".ledger div"))[1] == "In the buckets 0.000 L"
}

fn wait_for_drips_to_stop(tab: BrowserTab) {
  loop {
    before = numbers(tab, ".ledger")
    wait(2s)
    if numbers(tab, ".ledger") == before { return }
  }
}

test "tipping out a bucket moves just its water to the ground" {
  set_time_limit(120s)
  tab = open()
  for weather in ["Rain", "Wind"] { tab.type(weather, "0") }
  for rope in ["Back left rope", "Back right rope"] { tab.type(rope, "100") }
  wait(1s)
  fallen = numbers(tab, ".ledger")[3]
  wait_for_drips_to_stop(tab)
  before = numbers(tab, ".ledger")
  label = tab.texts(css("#bucket-green small"))[0]
  tab.click("Tip out the green bucket")
  after = numbers(tab, ".ledger")
  tipped = before[1] - after[1]
  expect tipped > 1_000 and label == "{(F64(tipped / 100) / 10.0).to_fixed(1)} L"
  expect after == [before[0], before[1] - tipped, before[2] + tipped, fallen]
}

test "the count of drops follows the ropes, and empties when the rain stops" {
  tab = open()
  for corner in ["Back left", "Back right", "Front left", "Front right"] {
    tab.type("{corner} rope", "0")
  }

  wait(4s)
  [bright, dull, soft] = numbers(tab, ".drumming") else panic("there are three timbres")
  expect bright == 0 and dull > 130 and 5 < soft < 60
  expect tab.texts(css(".drumming .tone-dull")) == ["Dull on slack cloth {dull}"]
  bar = tab.attribute(css(".drumming .tone-dull"), "style") else ""
  expect bar.contains(" {100 * dull / (dull + soft)}% 3px,")
  tab.type("Rain", "0")
  wait(4s)
  expect numbers(tab, ".drumming") == [0, 0, 0]
}

test "the ledger changes five times a second, with or without a countdown" {
  tab = open()
  tab.type("Rain ends in", each("Never", "15 minutes"))
  tab.set_frame_rate(20)
  wait(400ms)
  var shown = numbers(tab, ".ledger"), changes = 0
  for _ in 0..20 {
    wait(50ms)
    if numbers(tab, ".ledger") != shown { changes += 1 }
    shown = numbers(tab, ".ledger")
  }

  expect changes == 5
}

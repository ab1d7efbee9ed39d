import test_tabs { css, wait }
import ./rules/buckets { Bucket }
import ./testing/handling { button_of, haul_all, raise_the_back, set_weather }
import ./testing/opening { open, stop_the_drips }
import ./testing/reading { drop_counts, ledger }

with test_tabs

test "the ledger adds up through a downpour" {
  set_time_limit(120s)
  tab = open()
  tab.type("Rain", "100")
  for _ in 0..12 {
    wait(1s)
    shown = ledger(tab)
    expect shown.on_awning + shown.in_buckets + shown.on_ground == shown.fallen
  }

  last = ledger(tab)
  expect last.on_awning > 500 and last.in_buckets > 500 and last.on_ground > 500
  for bucket in Bucket.all { tab.click(button_of(bucket)) }
  expect tab.texts(css(".ledger div"))[1] == "In the buckets 0.000 L"
}

test "tipping out a bucket moves just its water to the ground" {
  set_time_limit(120s)
  tab = open()
  set_weather(tab, rain: 0, wind: 0)
  raise_the_back(tab)
  wait(1s)
  fallen = ledger(tab).fallen
  wait(5s)
  stop_the_drips(tab)
  before = ledger(tab)
  label = tab.texts(css("#bucket-green small"))[0]
  tab.click(button_of(:green))
  after = ledger(tab)
  tipped = before.in_buckets - after.in_buckets
  expect tipped > 1_000 and label == "{(F64(tipped / 100) / 10.0).to_fixed(1)} L"
  expect (after.on_awning, after.on_ground) == (before.on_awning, before.on_ground + tipped)
  expect after.fallen == fallen
}

test "the count of drops follows the ropes, and empties when the rain stops" {
  tab = open()
  haul_all(tab, 0)
  wait(4s)
  [bright, dull, soft] = drop_counts(tab) else panic("there are three timbres")
  expect bright == 0 and dull > 130 and 5 < soft < 60
  expect tab.texts(css(".drumming .tone-dull")) == ["Dull on slack cloth {dull}"]
  bar = tab.attribute(css(".drumming .tone-dull"), "style") else ""
  expect bar.contains(" {100 * dull / (dull + soft)}% 3px,")
  tab.type("Rain", "0")
  wait(4s)
  expect drop_counts(tab) == [0, 0, 0]
}

test "the ledger changes five times a second, with or without a countdown" {
  tab = open()
  tab.type("Rain ends in", each("Never", "15 minutes"))
  tab.set_frame_rate(20)
  wait(400ms)
  var shown = ledger(tab), changes = 0
  for _ in 0..20 {
    wait(50ms)
    if ledger(tab) != shown { changes += 1 }
    shown = ledger(tab)
  }

  expect changes == 5
}

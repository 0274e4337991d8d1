import test_tabs { BrowserTab, css }
import ../helpers {
  all_six, flip, number_in, open_evening, open_page, open_paused, play_until, text_of, use_speeds,
}
import ../settings { Settings }

with test_tabs

// Sent, delivered, dropped, on the way and the share that's used.
fn figures(tab: BrowserTab, row: Int) -> List<F64> {
  tab.texts(css(".books tbody td"))[row * 6 + 1..row * 6 + 6].map(text => number_in(text))
}

test "the packets add up while the queue is full" {
  tab = open_page()
  for row in 0..2 {
    [sent, delivered, dropped, on_the_way, _] =
      figures(tab, row) else panic("a row has five figures")
    expect sent == delivered + dropped + on_the_way and dropped > 0.0 and on_the_way > 0.0
  }
}

test "a call alone sends 100 packets a second each way, and they all arrive once it stops" {
  set_time_limit(120s)
  tab = open_evening("100/10", ["call"])
  expect figures(tab, 0) == [0.0, 0.0, 0.0, 0.0, 0.0]
  play_until(tab, "0:02")
  (up, down) = (figures(tab, 0), figures(tab, 1))
  expect 175.0 <= up[0] <= 205.0 and down[0] == up[0]
  expect (up[4] - 10.0).abs() <= 0.1 and down[4] == 1.0

  flip(tab, "call")
  play_until(tab, "0:03")
  expect figures(tab, 0)[..4] == [up[0], up[0], 0.0, 0.0]
}

test "the fastest line with the shortest queue keeps its counts, with and without fair turns" {
  set_time_limit(240s)
  tab = open_evening("200/50", all_six, Settings { queue_step: 0 })
  play_until(tab, "0:10")
  expect figures(tab, 0)[..4] == [43_001.0, 42_807.0, 149.0, 45.0]
  expect figures(tab, 1)[..4] == [113_489.0, 113_217.0, 124.0, 148.0]
  tab.click("Give each device a fair turn")
  play_until(tab, "0:20")
  expect figures(tab, 0)[..4] == [86_070.0, 85_844.0, 176.0, 50.0]
  expect figures(tab, 1)[..4] == [209_231.0, 208_987.0, 142.0, 102.0]
}

test "the small print says which way is the slower on her line, and by how much" {
  tab = open_paused()
  tab.click("Why does one upload do so much harm?")
  expect text_of(tab, ".books details[open] p").ends_with(
    "behind all of it. The way out of the house is the slower one, so the same queue takes far longer to drain there. "
      + "Even a film suffers, since it sends receipts that way. Engineers call this bufferbloat."
  )

  for (down, up, said) in [
    ("20", "19.9", "way out of the house is the slower one, so the same queue takes longer"),
    ("20", "20", "as fast going up as coming down"),
    ("20", "20.1", "way into the house is the slower one, so the same queue takes longer"),
    ("10", "20", "way into the house is the slower one, so the same queue takes far longer"),
  ] {
    use_speeds(tab, down, up)
    expect text_of(tab, ".books details[open] p").contains(said)
  }
}

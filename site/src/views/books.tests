import test_tabs { BrowserTab }
import ../helpers {
  all_six, flip, grid_of, number_in, open_evening, open_page, open_paused, packet_counts,
  play_until, text_of, use_speeds,
}
import ../settings { Settings }

with test_tabs

fn used_percent(tab: BrowserTab, direction: Str) -> F64 {
  number_in(grid_of(tab, ".books").cell(direction, "Capacity used"))
}

test "the packets add up while the queue is full" {
  tab = open_page()
  books = grid_of(tab, ".books")
  expect books.headings
    == ["Direction", "Sent", "= Delivered", "+ Dropped", "+ On the way", "Capacity used"]
  expect books.column("Direction") == ["Up", "Down"]
  for direction in ["Up", "Down"] {
    [sent, delivered, dropped, on_the_way] = packet_counts(tab, direction)
        .map(count => number_in(count))
      else panic("there are four counts")
    expect sent == delivered + dropped + on_the_way and dropped > 0.0 and on_the_way > 0.0
  }
}

test "a call alone sends 100 packets a second each way, and they all arrive once it stops" {
  set_time_limit(120s)
  tab = open_evening("100/10", ["call"])
  expect packet_counts(tab, "Up") == ["0", "0", "0", "0"] and used_percent(tab, "Up") == 0.0
  play_until(tab, "0:02")
  books = grid_of(tab, ".books")
  sent = books.cell("Up", "Sent")
  expect 175.0 <= number_in(sent) <= 205.0 and books.cell("Down", "Sent") == sent
  expect (used_percent(tab, "Up") - 10.0).abs() <= 0.1 and used_percent(tab, "Down") == 1.0

  flip(tab, "call")
  play_until(tab, "0:03")
  expect packet_counts(tab, "Up") == [sent, sent, "0", "0"]
}

test "the fastest line with the shortest queue keeps its counts, with and without fair turns" {
  set_time_limit(240s)
  tab = open_evening("200/50", all_six, Settings { queue_step: 0 })
  play_until(tab, "0:10")
  expect packet_counts(tab, "Up") == ["43,001", "42,807", "149", "45"]
  expect packet_counts(tab, "Down") == ["113,489", "113,217", "124", "148"]
  tab.click("Give each device a fair turn")
  play_until(tab, "0:20")
  expect packet_counts(tab, "Up") == ["86,070", "85,844", "176", "50"]
  expect packet_counts(tab, "Down") == ["209,231", "208,987", "142", "102"]
}

test "the small print says which way is the slower on her line, and by how much" {
  tab = open_paused()
  tab.click("Why does one upload do so much harm?")
  expect text_of(tab, ".books details[open] p").ends_with(
    "behind all of it. The way out of the house is the slower one, so the same queue takes far longer to drain there. "
      + "Even a film suffers, since it sends receipts that way. Engineers call this bufferbloat."
  )

  for (down, up, said) in [
    ("20", "19.9", "way out of the house is the slower one, so the same queue takes longer"),
    ("20", "20", "as fast going up as coming down"),
    ("20", "20.1", "way into the house is the slower one, so the same queue takes longer"),
    ("10", "20", "way into the house is the slower one, so the same queue takes far longer"),
  ] {
    use_speeds(tab, down, up)
    expect text_of(tab, ".books details[open] p").contains(said)
  }
}

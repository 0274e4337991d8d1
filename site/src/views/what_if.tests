import test_tabs { BrowserTab, css, wait }
import ../helpers {
  all_six, flip, moods, number_in, open_evening, open_page, play_until, text_of, wait_for_replays,
}
import ../settings { Settings }

with test_tabs

// The cells of a row, from its name to its download speed.
fn row(tab: BrowserTab, number: Int) -> List<Text> {
  tab.texts(css(".what-if tbody td"))[number * 7..number * 7 + 6]
}

test "a replay shows no figures until it has caught up, which it does even during a pause" {
  set_time_limit(120s)
  tab = open_page()
  expect row(tab, 4)[0].starts_with("Fair turns Replaying, ") and number_in(row(tab, 4)[0]) < 100.0
  expect row(tab, 4)[1..] == ["–", "–", "–", "–", "–"]
  tab.click("Pause")
  wait_for_replays(tab)
  expect row(tab, 4)[0] == "Fair turns 512 kB queue, fair turns"
  expect number_in(row(tab, 4)[1]) <= 29.0 and text_of(tab, ".clock") == "0:20"
}

test "each row has its own remedy's figures, and doing nothing is just what happened" {
  set_time_limit(120s)
  tab = open_page()
  flip(tab, "download")
  wait(12s)
  tab.click("Pause")
  wait_for_replays(tab)
  expect row(tab, 1)[1..] == row(tab, 0)[1..] and number_in(row(tab, 0)[1]) > 600.0

  // A queue of 32 kB holds 51 ms going up and 5 ms coming down, and a cap of 50% is 2.5 Mbit/s.
  expect 40.0 < number_in(row(tab, 2)[1]) <= 26.0 + 56.0
  expect row(tab, 3)[4] == "2.5 Mbit/s" and row(tab, 5)[4] == "2.5 Mbit/s"
  expect 20.0 < number_in(row(tab, 3)[5]) <= 25.0

  // With fair turns the call waits for little more than one packet of the backup's, which takes 2.4
  // ms.
  expect 26.0 < number_in(row(tab, 4)[1]) <= 29.0 and row(tab, 4)[3] == "4K no stops"
}

test "using a row sets the remedies, and changes what happens but not the replays" {
  set_time_limit(120s)
  tab = open_page()
  tab.click("Use 32 kB queue, 50% cap, fair turns")
  expect tab.texts(css(".remedies output")) == ["32 kB", "50%"]
  expect tab.is_checked("Give each device a fair turn")
  expect tab.texts(css(".use")) == ["Use", "Use", "Use", "Use", "In use"]
  wait(12s)
  tab.click("Pause")
  wait_for_replays(tab)
  expect number_in(row(tab, 0)[1]) < 30.0 and number_in(row(tab, 1)[1]) > 600.0
}

test "an activity that's stopped is stopped in every replay" {
  set_time_limit(120s)
  tab = open_page()
  for activity in ["call", "film", "backup"] { flip(tab, activity) }
  wait(12s)
  tab.click("Pause")
  wait_for_replays(tab)
  for number in 0..6 {
    expect row(tab, number)[1..] == ["–", "24 ms 0% lost", "–", "–", "–"]
  }
}

test "three settings of your own can be added, once each, and they outlast a change of plan" {
  set_time_limit(120s)
  tab = open_page()
  expect tab.is_disabled("Add my settings")
  for cap in ["20", "30", "40"] {
    tab.type("Cap big transfers", cap)
    tab.click("Add my settings")
    expect tab.is_disabled("Add my settings")
  }

  tab.type("Cap big transfers", "45")
  expect tab.is_disabled("Add my settings")
  expect text_of(tab, ".what-if footer small")
    == "There's room for 3 of your own, so remove one first."
  tab.click("Remove 512 kB queue, 30% cap")
  tab.click("Add my settings")
  tab.type("Internet plan", "premium")
  wait(12s)
  expect [6, 7, 8].map(number => row(tab, number)[4]) == ["2.0 Mbit/s", "4.0 Mbit/s", "4.5 Mbit/s"]
}

test "with Maya's own sync running, fair turns save the game but not her call" {
  set_time_limit(120s)
  tab = open_page()
  flip(tab, "sync")
  wait(12s)
  tab.click("Pause")
  wait_for_replays(tab)
  (call, game) = (row(tab, 4)[1], row(tab, 4)[2])
  expect number_in(call) > 400.0 and not call.ends_with(" 0% lost")
  expect number_in(game) <= 29.0 and game.ends_with(" 0% lost")
  expect tab.texts(css(".what-if .mood.is-bad")).any(text => call.starts_with(text))
  expect not tab.texts(css(".what-if .mood.is-bad")).any(text => game.starts_with(text))
}

test "a film on an empty line is starting in every row, and then in 4K" {
  set_time_limit(120s)
  tab = open_evening("25/3", ["film"])
  play_until(tab, "0:04")
  expect moods(tab)[5] == "Starting"
  for number in 0..6 { expect row(tab, number)[3] == "Starting no stops" }
  expect tab.count(css(".what-if .mood.is-starting")) == 6
  play_until(tab, "0:08")
  for number in 0..6 { expect row(tab, number)[3] == "4K no stops" }
  expect tab.count(css(".what-if .mood.is-good")) == 6
}

test "a call that's losing everything shows its loss as bad, and only what's off has a dash" {
  set_time_limit(120s)
  tab = open_evening("16/1", ["backup"])
  play_until(tab, "0:30")
  flip(tab, "call")
  play_until(tab, "0:32")
  expect [0, 1, 2].map(number => row(tab, number)[1])
    == ["… 100.0% lost", "… 100.0% lost", "281 ms 41.8% lost"]
  expect tab.texts(css(".what-if .mood.is-bad"))[..3] == ["…", "…", "281 ms"]
  for number in 0..6 { expect row(tab, number)[2] == "–" }

  // Nor does it look best once the quickest calls are put first.
  tab.click(css(".what-if th button", text: "Maya's call"))
  expect [0, 4, 5].map(number => row(tab, number)[1])
    == ["281 ms 41.8% lost", "… 100.0% lost", "… 100.0% lost"]
}

test "a game that's stuck without loss has no dash, and turns bad once it has been on for 2 seconds" {
  set_time_limit(120s)
  tab = open_evening("16/1", ["backup"], Settings { queue_step: 6 })
  play_until(tab, "0:06")
  flip(tab, "game")
  play_until(tab, "0:07")
  expect row(tab, 0)[2] == "… 0% lost"
  expect tab.texts(css(".what-if tbody tr:first-child .mood.is-starting")) == ["…"]
  play_until(tab, "0:08")
  expect row(tab, 0)[2] == "… 0% lost"
  expect tab.texts(css(".what-if tbody tr:first-child .mood.is-bad")) == ["…"]
}

test "a film that stopped is bad and says for how long, beside one that's as blurry and didn't" {
  set_time_limit(120s)
  tab = open_evening("25/3", all_six, Settings { queue_step: 6 })
  play_until(tab, "0:30")
  expect row(tab, 0)[3] == "360p stopped 5 s" and row(tab, 1)[3] == "360p no stops"
  expect tab.texts(css(".what-if tbody tr:first-child .mood.is-bad")).has("360p")
}

test "the game's column sorts by its own round trip, and not by the call's" {
  set_time_limit(120s)
  tab = open_evening("25/3", ["call", "sync", "game"])
  play_until(tab, "0:10")
  tab.click(css(".what-if th button", text: "Leo's game"))
  calls = List.filled_by(6, number => number_in(row(tab, number)[1]))
  games = List.filled_by(6, number => number_in(row(tab, number)[2]))
  expect every i in 1..6 { games[i - 1] <= games[i] } and any i in 1..6 { calls[i - 1] > calls[i] }
}

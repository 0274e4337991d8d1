import test_tabs { BrowserTab, css, wait }
import ../helpers {
  all_six, flip, mood_of, number_in, open_evening, open_page, play_until, text_of, wait_for_replays,
  what_if,
}
import ../settings { Settings }

with test_tabs

const call = "Maya's call"
const game = "Leo's game"
const film = "Gran's film"

fn cell(tab: BrowserTab, row: Str, heading: Str) -> Text { what_if(tab).cell(row, heading) }

fn in_every_row(text: Text) -> List<Text> { List.filled(6, text) }

test "what happened comes first, then each remedy, with a column for each thing that they affect" {
  tab = open_page()
  expect what_if(tab).headings == ["Settings", call, game, film, "Uploads", "Download"]
  expect tab.texts(css(".what-if .name strong"))
    == ["What happened", "Do nothing", "Short queue", "Cap transfers", "Fair turns", "All three"]
}

test "a replay shows no figures until it has caught up, which it does even during a pause" {
  set_time_limit(120s)
  tab = open_page()
  expect cell(tab, "Fair turns", "Settings").starts_with("Fair turns Replaying, ")
    and number_in(cell(tab, "Fair turns", "Settings")) < 100.0
  expect what_if(tab).row("Fair turns") == ["–", "–", "–", "–", "–"]
  tab.click("Pause")
  wait_for_replays(tab)
  expect cell(tab, "Fair turns", "Settings") == "Fair turns 512 kB queue, fair turns"
  expect number_in(cell(tab, "Fair turns", call)) <= 29.0 and text_of(tab, ".clock") == "0:20"
}

test "each row has its own remedy's figures, and doing nothing is just what happened" {
  set_time_limit(120s)
  tab = open_page()
  flip(tab, "download")
  wait(12s)
  tab.click("Pause")
  wait_for_replays(tab)
  expect what_if(tab).row("Do nothing") == what_if(tab).row("What happened")
    and number_in(cell(tab, "What happened", call)) > 600.0

  // A queue of 32 kB holds 51 ms going up and 5 ms coming down, and a cap of 50% is 2.5 Mbit/s.
  expect 40.0 < number_in(cell(tab, "Short queue", call)) <= 26.0 + 56.0
  expect cell(tab, "Cap transfers", "Uploads") == "2.5 Mbit/s"
    and cell(tab, "All three", "Uploads") == "2.5 Mbit/s"
  expect 20.0 < number_in(cell(tab, "Cap transfers", "Download")) <= 25.0

  // With fair turns the call waits for little more than one packet of the backup's, which takes 2.4
  // ms.
  expect 26.0 < number_in(cell(tab, "Fair turns", call)) <= 29.0
    and cell(tab, "Fair turns", film) == "4K no stops"
}

test "using a row sets the remedies, and changes what happens but not the replays" {
  set_time_limit(120s)
  tab = open_page()
  tab.click("Use 32 kB queue, 50% cap, fair turns")
  expect tab.texts(css(".remedies output")) == ["32 kB", "50%"]
  expect tab.is_checked("Give each device a fair turn")
  expect tab.texts(css(".use")) == ["Use", "Use", "Use", "Use", "In use"]
  wait(12s)
  tab.click("Pause")
  wait_for_replays(tab)
  expect number_in(cell(tab, "What happened", call)) < 30.0
    and number_in(cell(tab, "Do nothing", call)) > 600.0
}

test "an activity that's stopped is stopped in every replay" {
  set_time_limit(120s)
  tab = open_page()
  for activity in ["call", "film", "backup"] { flip(tab, activity) }
  wait(12s)
  tab.click("Pause")
  wait_for_replays(tab)
  expect what_if(tab).column(game) == in_every_row("24 ms 0% lost")
  for heading in [call, film, "Uploads", "Download"] {
    expect what_if(tab).column(heading) == in_every_row("–")
  }
}

test "three settings of your own can be added, once each, and they outlast a change of plan" {
  set_time_limit(120s)
  tab = open_page()
  expect tab.is_disabled("Add my settings")
  for cap in ["20", "30", "40"] {
    tab.type("Cap big transfers", cap)
    tab.click("Add my settings")
    expect tab.is_disabled("Add my settings")
  }

  tab.type("Cap big transfers", "45")
  expect tab.is_disabled("Add my settings")
  expect text_of(tab, ".what-if footer small")
    == "There's room for 3 of your own, so remove one first."
  tab.click("Remove 512 kB queue, 30% cap")
  tab.click("Add my settings")
  tab.type("Internet plan", "premium")
  wait(12s)
  expect tab.count(css(".what-if tbody tr")) == 9
  expect what_if(tab).column("Uploads").ends_with(["2.0 Mbit/s", "4.0 Mbit/s", "4.5 Mbit/s"])
}

test "with Maya's own sync running, fair turns save the game but not her call" {
  set_time_limit(120s)
  tab = open_page()
  flip(tab, "sync")
  wait(12s)
  tab.click("Pause")
  wait_for_replays(tab)
  (hers, his) = (cell(tab, "Fair turns", call), cell(tab, "Fair turns", game))
  expect number_in(hers) > 400.0 and not hers.ends_with(" 0% lost")
  expect number_in(his) <= 29.0 and his.ends_with(" 0% lost")
  expect tab.texts(css(".what-if .mood.is-bad")).any(text => hers.starts_with(text))
  expect not tab.texts(css(".what-if .mood.is-bad")).any(text => his.starts_with(text))
}

test "a film on an empty line is starting in every row, and then in 4K" {
  set_time_limit(120s)
  tab = open_evening("25/3", ["film"])
  play_until(tab, "0:04")
  expect mood_of(tab, "film") == "Starting"
  expect what_if(tab).column(film) == in_every_row("Starting no stops")
  expect tab.count(css(".what-if .mood.is-starting")) == 6
  play_until(tab, "0:08")
  expect what_if(tab).column(film) == in_every_row("4K no stops")
  expect tab.count(css(".what-if .mood.is-good")) == 6
}

test "a call that's losing everything shows its loss as bad, and only what's off has a dash" {
  set_time_limit(120s)
  tab = open_evening("16/1", ["backup"])
  play_until(tab, "0:30")
  flip(tab, "call")
  play_until(tab, "0:32")
  expect ["What happened", "Do nothing", "Short queue"].map(row => cell(tab, row, call))
    == ["… 100.0% lost", "… 100.0% lost", "281 ms 41.8% lost"]
  expect tab.texts(css(".what-if .mood.is-bad"))[..3] == ["…", "…", "281 ms"]
  expect what_if(tab).column(game) == in_every_row("–")

  // Nor does it look best once the quickest calls are put first.
  tab.click(css(".what-if th button", text: "Maya's call"))
  calls = what_if(tab).column(call)
  expect calls.first() == some("281 ms 41.8% lost") and calls.size == 6
  expect calls.ends_with(["… 100.0% lost", "… 100.0% lost"])
}

test "a game that's stuck without loss has no dash, and turns bad once it has been on for 2 seconds" {
  set_time_limit(120s)
  tab = open_evening("16/1", ["backup"], Settings { queue_step: 6 })
  play_until(tab, "0:06")
  flip(tab, "game")
  play_until(tab, "0:07")
  expect cell(tab, "What happened", game) == "… 0% lost"
  expect tab.texts(css(".what-if tbody tr:first-child .mood.is-starting")) == ["…"]
  play_until(tab, "0:08")
  expect cell(tab, "What happened", game) == "… 0% lost"
  expect tab.texts(css(".what-if tbody tr:first-child .mood.is-bad")) == ["…"]
}

test "a film that stopped is bad and says for how long, beside one that's as blurry and didn't" {
  set_time_limit(120s)
  tab = open_evening("25/3", all_six, Settings { queue_step: 6 })
  play_until(tab, "0:30")
  expect cell(tab, "What happened", film) == "360p stopped 5 s"
    and cell(tab, "Do nothing", film) == "360p no stops"
  expect tab.texts(css(".what-if tbody tr:first-child .mood.is-bad")).has("360p")
}

test "the game's column sorts by its own round trip, and not by the call's" {
  set_time_limit(120s)
  tab = open_evening("25/3", ["call", "sync", "game"])
  play_until(tab, "0:10")
  tab.click(css(".what-if th button", text: "Leo's game"))
  calls = what_if(tab).column(call).map(it => number_in(it))
  games = what_if(tab).column(game).map(it => number_in(it))
  expect every i in 1..6 { games[i - 1] <= games[i] } and any i in 1..6 { calls[i - 1] > calls[i] }
}

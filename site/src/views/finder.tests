import test_tabs { BrowserTab, css, wait }
import ../helpers {
  call_text, find, flip, grid_of, number_in, number_of, open_evening, open_page, play_until,
  run_search, text_of,
}

with test_tabs

// The scores of what happened, of doing nothing and of the best.
fn three_scores(tab: BrowserTab) -> List<Text> {
  scores = grid_of(tab, ".three-scores")
  ["What happened", "Do nothing", "The best"].map(heading => scores.column(heading).join(", "))
}

fn expect_the_openings_result(tab: BrowserTab) {
  expect text_of(tab, ".until") == "For the evening from 0:00 to 0:20"
  expect text_of(tab, ".finder h3") == "The best setting is fair turns alone."
  expect text_of(tab, ".finder .answer")
    == "Against doing nothing, it would have spared Maya's video call 9.25 s and Leo's online game 7.75 s of trouble. "
      + "It would have cost the uploads 0.1 MB: 3.9 MB instead of 4.0 MB. "
      + "Nobody would have had any trouble with it from 0:00."
  expect three_scores(tab) == [
    "9.25 of 20 s, 7.75 of 20 s, 0 of 20 s, 4.0 MB, –",
    "9.25 of 20 s, 7.75 of 20 s, 0 of 20 s, 4.0 MB, –",
    "0 of 20 s, 0 of 20 s, 0 of 20 s, 3.9 MB, –",
  ]
}

test "the opening's best setting can be used, and the ticks choose again at once" {
  set_time_limit(240s)
  tab = open_page()
  tab.click("Pause")
  run_search(tab)
  expect_the_openings_result(tab)

  // The time on is set apart in each of the three scores, for the call, the game and the film.
  expect tab.texts(css(".three-scores .time-on")) == List.filled(9, Text("of 20 s"))
  expect text_of(tab, ".apply") == "Use" and not tab.is_checked("Give each device a fair turn")
  tab.click(css(".apply"))
  expect text_of(tab, ".apply") == "In use" and tab.is_checked("Give each device a fair turn")

  for activity in judged { tab.click("Protect the {activity.name}") }
  expect text_of(tab, ".finder h3") == "No remedy is called for."
  expect text_of(tab, ".finder .answer")
    == "With the router's defaults from 0:00, some trouble would have remained: "
      + "9.25 of 20 s for Maya's video call (not protected) and "
      + "7.75 of 20 s for Leo's online game (not protected)."

  tab.click(find)
  tab.click("Start over")
  wait(1s)
  expect tab.count(css(".result, .finder progress")) == 0 and tab.is_checked("Protect the film")
}

test "a search shows its progress, and stopping it leaves the last result" {
  set_time_limit(240s)
  tab = open_page()
  tab.click("Pause")
  run_search(tab)
  tab.click("Resume")
  wait(1s)
  tab.click(find)
  expect text_of(tab, ".tried") == "Tried 0 of 30 settings" and tab.is_disabled(find)
  wait(55ms)
  expect 0.0 < number_of(tab, ".tried") < 30.0
  expect_the_openings_result(tab)
  tab.click("Stop")
  wait(1s)
  expect tab.is_visible("The search was stopped.") and tab.is_enabled(find)
  expect_the_openings_result(tab)
}

// Gives the packet count two seconds after some changes.
fn carry_on(tab: BrowserTab) -> List<Text> {
  wait(50ms)
  tab.click("Resume")
  flip(tab, "download")
  tab.type("Cap big transfers", "40")
  wait(2s)
  tab.texts(css(".books td"))
}

test "the search and the evening don't alter each other, and a new plan ends it" {
  set_time_limit(240s)
  tab = open_page()
  tab.click("Pause")
  unsearched = carry_on(tab)
  wait(200ms)
  tab.click("Start over")
  tab.click("Pause")
  tab.click(find)
  expect carry_on(tab) == unsearched
  expect_the_openings_result(tab)

  tab.click(find)
  tab.type("Internet plan", "basic")
  wait(9750ms)
  expect tab.count(css(".result, .finder progress")) == 0
  expect text_of(tab, ".clock") == "0:09" and tab.is_disabled(find)
  wait(250ms)
  expect text_of(tab, ".clock") == "0:10" and tab.is_enabled(find)
}

test "a quiet evening calls for no remedy" {
  set_time_limit(240s)
  tab = open_evening("50/5", ["call", "game"])
  play_until(tab, "0:20")
  run_search(tab)
  expect text_of(tab, ".finder h3") == "No remedy is called for."
  expect text_of(tab, ".finder .answer")
    == "Nobody would have had any trouble with the router's defaults from 0:00."
  expect three_scores(tab).all(score => score == "0 of 20 s, 0 of 20 s, –, –, –")
}

test "what happened has her changes as she made them, and the best is shown as in use" {
  set_time_limit(480s)
  tab = open_evening("50/5", ["call"])
  tab.click("Fast")
  wait(2500ms)
  flip(tab, "backup")
  wait(2500ms)
  tab.click("Give each device a fair turn")
  wait(2500ms)
  flip(tab, "backup")
  wait(22_500ms)
  tab.click("Pause")
  run_search(tab)
  scores = grid_of(tab, ".three-scores")
  expect scores.headings == ["Score", "What happened", "Do nothing", "The best"]
  expect scores.column("Score")
    == ["Call trouble", "Game trouble", "Film trouble", "Uploads", "Download"]
  expect scores.column("What happened") == ["11.25 of 120 s", "–", "–", "10.5 MB", "–"]
  expect scores.column("Do nothing") == ["22 of 120 s", "–", "–", "10.6 MB", "–"]
  expect scores.cell("Call trouble", "The best") == "0 of 120 s"
  expect text_of(tab, ".finder h3") == "The best setting is fair turns alone."
  expect text_of(tab, ".apply") == "In use"
}

test "on a phone, the three scores are side by side, and nothing is cut off" {
  set_time_limit(240s)
  tab = open_page()
  tab.resize(360, 800)
  expect not tab.overflows_horizontally(css("html"))
  tab.click("Pause")
  run_search(tab)
  headings = tab.bounding_boxes(css(".three-scores thead th"))
  expect headings.size == 4
    and headings.all(box => box.y == headings[0].y and box.x + box.width < 360.0)
  expect not tab.overflows_horizontally(css("html, .finder, .three-scores :is(div, th, td)"))
}

test "the fold-out has every setting, her own too, with what ruled it out" {
  set_time_limit(240s)
  tab = open_page()
  tab.click("Pause")
  tab.type("Resize the queue", "0")
  run_search(tab)
  expect_the_openings_result(tab)
  tab.click("All 31 settings tried")
  tried = grid_of(tab, ".all-tried")
  (own, best) = ("16 kB queue Too much trouble for the call", "512 kB queue, fair turns The best")
  expect ["Call trouble", "Game trouble"].all(it => tried.cell(own, it) == "1.75 of 20 s")
  expect tried.row(best) == ["0 of 20 s", "0 of 20 s", "0 of 20 s", "3.9 MB", "–"]

  // They're listed as they were tried: by queue, then by cap, then by turns, and her own last.
  names = tried.column("Setting")
  longest_queue = names.filter(name => name.starts_with("512 kB"))
  expect names.ends_with(longest_queue + [own]) and longest_queue.size == 10
  expect longest_queue.find(best) == 1
  fates = tab.texts(css(".all-tried .setting small"))
  expect fates.size == 31 and fates.count(fate => fate == "Moves too little data") == 12
  expect fates.count(fate => fate == "Too much trouble for the call") == 12
}

fn warnings(tab: BrowserTab) -> List<Text> { tab.texts(css(".finder .full-queue p")) }

test "a best setting that can't empty a full queue comes with a warning, until that's emptied" {
  set_time_limit(480s)
  tab = open_evening("100/10", ["call", "sync"])
  play_until(tab, "0:30")
  run_search(tab)
  expect text_of(tab, ".finder h3") == "The best setting is a cap of 90% alone."
  expect text_of(tab, ".finder .answer")
    .ends_with("Nobody would have had any trouble with it from 0:00.")
  expect warnings(tab) == []

  tab.click(css(".apply"))
  play_until(tab, "1:00")
  expect call_text(tab) == "Breaking up at 423 ms"
  expect warnings(tab) == [
    "Maya's video call is delayed now, even with this setting. A queue that's already full may never "
      + "empty. It helps to shrink the queue briefly, and then put it back.",
  ]

  tab.type("Resize the queue", "0")
  play_until(tab, "1:01")
  tab.type("Resize the queue", "5")
  play_until(tab, "1:10")
  expect call_text(tab) == "Clear at 35 ms"
  expect text_of(tab, ".apply") == "In use" and warnings(tab) == []
}

// Whether the room has a round trip of this much, though the best setting's score has no trouble.
fn belies_its_score(tab: BrowserTab, activity: Str, row: Str, limit_ms: F64) -> Bool {
  score = grid_of(tab, ".three-scores").cell(row, "The best")
  trips = tab.texts(css(".room.of-{activity} .figures strong")).filter(trip => trip != "…")
  (score == "–" or number_in(score) == 0.0) and trips.any(trip => number_in(trip) >= limit_ms)
}

// The call or the game is switched once the best has been in use for a while.
test "as evenings go on, the warning tells of just those who are delayed though they scored no trouble" {
  set_time_limit(480s)
  (up, activities, switched) = each(
    ("2", "call backup", "call"),
    ("2", "call game sync", "game"),
    ("1", "call game backup", "call"),
    ("3", "game backup", "call"),
    ("8", "backup", "game"),
  )
  tab = open_evening("10/{up}", activities.words().list().map(word => Text(word)))
  play_until(tab, "0:10")
  run_search(tab)
  tab.click("Resume")
  for quarter in 0..32 {
    if quarter == 2 { tab.click(css(".apply")) }
    if quarter == 16 { flip(tab, switched) }
    wait(250ms)
    is_in_use = text_of(tab, ".apply") == "In use"
    call = is_in_use and belies_its_score(tab, "call", "Call trouble", 150.0)
    game = is_in_use and belies_its_score(tab, "game", "Game trouble", 100.0)
    said = warnings(tab).join("")
    expect (said.contains("video call"), said.contains("online game")) == (call, game)
    expect said.contains("may never empty") == (call or game)
  }
}

import test_tabs { css, wait }
import ../helpers { drop_counts, mood_of, number_of, open_evening, open_page, play_until, text_of }

with test_tabs

test "a shorter queue clears the call up" {
  set_time_limit(120s)
  tab = open_page()
  tab.type("Resize the queue", "1")
  expect text_of(tab, ".size output") == "32 kB"
  expect text_of(tab, ".size small")
    == "When it's full, it takes 51 ms to empty going up, or 5 ms coming down."
  wait(6s)
  expect mood_of(tab, "call") == "Clear"
    and number_of(tab, ".room.of-call .figures strong") <= 26.0 + 51.0 + 5.0
}

test "a cap holds the backup to the speed that it says, until it's lifted" {
  set_time_limit(120s)
  tab = open_page()
  tab.type("Cap big transfers", "50")
  expect text_of(tab, ".cap small")
    == "The sync and the backup share 2.5 Mbit/s, and the download gets 25.0 Mbit/s."
  wait(7s)
  expect text_of(tab, ".room.of-backup .figures strong") == "2.5 Mbit/s"
    and mood_of(tab, "call") == "Clear"

  tab.type("Cap big transfers", "100")
  expect text_of(tab, ".cap output") == "No cap"
  wait(8s)
  expect number_of(tab, ".room.of-backup .figures strong") > 3.6
}

test "a cap that leaves no room for the call doesn't help" {
  set_time_limit(120s)
  tab = open_page()
  tab.type("Cap big transfers", "90")
  wait(7s)
  expect mood_of(tab, "call") == "Breaking up"
}

test "fair turns rescue the call and the game, and taking them away undoes that" {
  set_time_limit(120s)
  tab = open_page()
  rooms = ["call", "sync", "backup", "game"]
  tab.click("Give each device a fair turn")
  wait(4s)
  expect rooms.map(room => mood_of(tab, room)) == ["Clear", "Off", "Uploading", "Responsive"]
  tab.click("Give each device a fair turn")
  wait(4s)
  expect rooms.map(room => mood_of(tab, room)) == ["Breaking up", "Off", "Uploading", "Unplayable"]
}

test "one remedy leaves the others as they were" {
  tab = open_page()
  tab.click("Give each device a fair turn")
  tab.type("Resize the queue", "6")
  tab.type("Cap big transfers", "10")
  expect tab.texts(css(".remedies output")) == ["1,024 kB", "10%"]
  expect tab.is_checked("Give each device a fair turn")
}

test "on a fast line with the shortest queue, a lone download gets its whole cap and loses nothing" {
  set_time_limit(240s)
  (down, cap, speed) = each(("200", 70, "140.0 Mbit/s"), ("150", 90, "135.0 Mbit/s"))
  tab = open_evening("{down}/50", ["download"], Settings { queue_step: 0, cap_percent: cap })

  play_until(tab, "0:30")
  expect text_of(tab, ".room.of-download .figures strong") == speed
  expect drop_counts(tab) == ["0", "0"]
}

test "nor does a call lose its packets there, with the line half idle" {
  set_time_limit(240s)
  tab = open_evening("200/50", ["call", "game", "film", "download"], Settings {
    queue_step: 0,
    cap_percent: 50,
  })

  play_until(tab, "0:30")
  expect mood_of(tab, "call") == "Clear"
}

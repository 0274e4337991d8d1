import test_tabs { wait }
import ../helpers { flip, mood_of, moods, open_page, text_of }

with test_tabs

test "the clock runs at the chosen pace, and not while it's paused" {
  set_time_limit(120s)
  tab = open_page()
  wait(2500ms)
  expect text_of(tab, ".clock") == "0:22"
  tab.click("Fast")
  wait(2s)
  expect text_of(tab, ".clock") == "0:30"
  tab.click("Slow motion")
  wait(20s)
  expect text_of(tab, ".clock") == "0:31"
  tab.click("Pause")
  wait(60s)
  expect text_of(tab, ".clock") == "0:31"
  tab.click("Real time")
  wait(1250ms)
  expect text_of(tab, ".clock") == "0:32" and tab.is_visible("Pause")
}

test "a switch that's flipped during a pause takes effect on resuming" {
  set_time_limit(120s)
  tab = open_page()
  tab.click("Pause")
  flip(tab, "download")
  expect mood_of(tab, "download") == "Starting"
  tab.click("Resume")
  wait(4s)
  expect mood_of(tab, "download") == "Downloading"
}

test "another plan begins the evening again, with the same activities and remedies" {
  set_time_limit(120s)
  tab = open_page()
  for activity in ["call", "game", "film"] { flip(tab, activity) }
  tab.type("Cap big transfers", "50")
  tab.type("Internet plan", "premium")
  expect text_of(tab, ".clock") == "0:00"
  expect moods(tab) == ["Off", "Off", "Starting", "Off", "Off", "Off"]
  wait(4s)
  expect text_of(tab, ".figures strong") == "5.0 Mbit/s"
}

test "Start over puts everything back" {
  tab = open_page()
  tab.click("Pause")
  opening = moods(tab)
  flip(tab, "backup")
  tab.click("Give each device a fair turn")
  tab.type("Internet plan", "basic")
  tab.click("Start over")
  expect moods(tab) == opening and text_of(tab, ".clock") == "0:20" and tab.is_visible("Pause")
  expect tab.value("Internet plan") == "family"
    and not tab.is_checked("Give each device a fair turn")
}

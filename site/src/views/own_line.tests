import test_tabs { BrowserTab, css, wait }
import ../helpers {
  down_box, drop_counts, find, grid_of, mood_of, moods, open_evening, open_page, open_paused,
  opening_four, packet_counts, play_until, run_search, text_of, up_box, use_speeds,
  wait_for_replays, what_if,
}
import ../settings { Settings }

with test_tabs

const down_refusal = "The download must be a number from 2 to 200 Mbit/s."
const up_refusal = "The upload must be a number from 1 to 50 Mbit/s."

fn boxes(tab: BrowserTab) -> List<Text> { [tab.value(down_box), tab.value(up_box)] }

fn refusals(tab: BrowserTab) -> List<Text> {
  ["down", "up"].map(way => tab.texts(css(".box-{way} .refusal")).join(""))
}

// All that's said below the top bar, once the comparison has caught up with a paused evening.
fn all_that_is_said(tab: BrowserTab) -> List<Text> {
  wait_for_replays(tab)
  tab.texts(css(".attic, .house, .bench"))
}

test "the boxes have the line in use, and nothing changes until their speeds are used" {
  tab = open_paused()
  expect tab.texts(css("header option"))
    == ["25 Mbit/s down, 3 up", "50 Mbit/s down, 5 up", "100 Mbit/s down, 10 up", "Our own line"]
  expect tab.count(css(".own-line")) == 0
  tab.type("Internet plan", "own")
  expect boxes(tab) == ["50", "5"] and text_of(tab, ".clock") == "0:20"
  tab.click("Use these speeds")
  tab.type(down_box, "36.8")
  tab.type(up_box, "2.4")
  tab.focus("Start over")
  expect text_of(tab, ".clock") == "0:20" and text_of(tab, ".up .load").ends_with(" of 5 Mbit/s")

  // What was typed and never used is forgotten.
  tab.type("Internet plan", "premium")
  tab.type("Internet plan", "own")
  expect boxes(tab) == ["100", "10"]
}

test "Enter in either box begins the evening again, and keeps what a new plan does" {
  tab = open_paused()
  tab.type("Cap big transfers", "40")
  tab.click("Add my settings")
  tab.click("Protect the film")
  tab.type("Internet plan", "own")
  box = each(down_box, up_box)
  tab.type(box, "20.0")
  tab.press_in(box, "enter")
  expect tab.value(box) == "20" and text_of(tab, ".clock") == "0:00"
  expect tab.texts(css(".load")).count(load => load == "Using 0.0 of 20 Mbit/s") == 1
  expect text_of(tab, ".cap output") == "40%" and tab.is_visible("Your own")
  expect tab.is_visible("Resume") and not tab.is_checked("Protect the film")
}

test "on 36.8/2.4, the evening and the search go by those speeds, until others are used" {
  set_time_limit(240s)
  tab = open_evening("36.8/2.4", opening_four)
  expect moods(tab) == ["Starting", "Off", "Starting", "Starting", "Off", "Starting"]
  play_until(tab, "0:20")
  expect packet_counts(tab, "Up") == ["7,331", "6,020", "869", "442"]
  expect packet_counts(tab, "Down") == ["6,601", "6,599", "0", "2"]
  expect text_of(tab, ".up .load") == "Using 2.4 of 2.4 Mbit/s"
  expect text_of(tab, ".room.of-call .figures strong") == "1,549 ms"
  expect text_of(tab, ".room.of-call li.of-backup") == "Sam's photo backup 793 ms"

  compared = what_if(tab)
  expect compared.row("Do nothing") == compared.row("What happened")
  expect compared.cell("Cap transfers", "Uploads") == "1.2 Mbit/s"

  run_search(tab)
  expect text_of(tab, ".finder h3") == "The best setting is fair turns alone."
  scores = grid_of(tab, ".three-scores")
  expect scores.column("Do nothing")
    == ["19.75 of 20 s", "19.75 of 20 s", "17.5 of 20 s", "3.7 MB", "–"]
  expect scores.column("The best") == ["0 of 20 s", "0 of 20 s", "0 of 20 s", "3.1 MB", "–"]

  result = text_of(tab, ".result")
  use_speeds(tab, "36,84", " 2.35 ")
  expect boxes(tab) == ["36.8", "2.4"] and text_of(tab, ".clock") == "0:20"
  use_speeds(tab, "36.8", "fast")
  expect text_of(tab, ".result") == result

  use_speeds(tab, "36.8", "1.15")
  expect boxes(tab) == ["36.8", "1.2"] and text_of(tab, ".clock") == "0:00"
  expect tab.count(css(".result")) == 0 and refusals(tab) == ["", ""]
}

test "a cap is a share of her own speeds" {
  set_time_limit(120s)
  tab = open_evening("36.8/2.4", ["call", "backup"], Settings { cap_percent: 50 })
  expect text_of(tab, ".cap small")
    == "The sync and the backup share 1.2 Mbit/s, and the download gets 18.4 Mbit/s."
  expect text_of(tab, ".size small")
    == "When it's full, it takes 1,706 ms to empty going up, or 111 ms coming down."
  play_until(tab, "0:20")
  expect text_of(tab, ".room.of-backup .figures strong") == "1.2 Mbit/s"
  expect mood_of(tab, "call") == "Clear"
    and text_of(tab, ".room.of-call .figures strong") == "32 ms"
  expect drop_counts(tab) == ["0", "0"]
}

test "her own line at a plan's speeds is that plan" {
  set_time_limit(120s)
  tab = open_evening("25/3", opening_four)
  play_until(tab, "0:20")
  on_the_plan = all_that_is_said(tab)

  tab.click("Start over")
  tab.click("Pause")
  use_speeds(tab, "25", "3")
  play_until(tab, "0:20")
  expect packet_counts(tab, "Up") == ["8,403", "7,093", "860", "450"]
  expect all_that_is_said(tab) == on_the_plan
  expect tab.value("Internet plan") == "own" and boxes(tab) == ["25", "3"]
  tab.type("Internet plan", "basic")
  expect tab.count(css(".own-line")) == 0 and text_of(tab, ".clock") == "0:20"
}

test "a refused entry is kept in its box, and leaves the line, the evening and the search alone" {
  set_time_limit(240s)
  tab = open_page()
  tab.click(find)
  for up in ["", "fast", "-4", "1e1", "2.4.1", "0.8", "50.2"] {
    use_speeds(tab, "80", up)
    expect refusals(tab) == ["", up_refusal] and boxes(tab) == ["80", up]
    expect tab.attribute(up_box, "aria-invalid") == "true"
  }

  for down in ["1.8", "200.2"] {
    use_speeds(tab, down, "8")
    expect refusals(tab) == [down_refusal, ""] and boxes(tab) == [down, "8"]
  }

  expect tab.is_visible("Stop")
  wait(2500ms)
  expect text_of(tab, ".clock") == "0:22"
  expect text_of(tab, ".up .load").ends_with(" of 5 Mbit/s")
    and text_of(tab, ".down .load").ends_with(" of 50 Mbit/s")
  expect text_of(tab, ".finder h3") == "The best setting is fair turns alone."
}

test "the slowest line just carries a call" {
  set_time_limit(120s)
  tab = open_evening("2/1", ["call"])
  play_until(tab, "0:10")
  expect mood_of(tab, "call") == "Clear"
    and text_of(tab, ".room.of-call .figures strong") == "39 ms"
  expect drop_counts(tab) == ["0", "0"]
}

test "on the fastest line the backup still spoils the game, and Start over goes back to 50/5" {
  set_time_limit(120s)
  opening = all_that_is_said(open_paused())
  tab = open_evening("200/50", opening_four)
  play_until(tab, "0:10")
  expect packet_counts(tab, "Up") == ["43,412", "42,371", "657", "384"]
  expect text_of(tab, ".attic h2") == "Sam did. Leo's online game is laggy."
  tab.click("Start over")
  tab.click("Pause")
  expect all_that_is_said(tab) == opening
  expect tab.value("Internet plan") == "family" and tab.count(css(".own-line")) == 0
}

test "on a phone, the boxes, their labels, the button and two refusals all fit" {
  set_time_limit(120s)
  tab = open_paused()
  tab.resize(360, 800)
  use_speeds(tab, "very fast indeed, or so they told us", "0")
  expect refusals(tab) == [down_refusal, up_refusal]
  parts = tab.bounding_boxes(css(".own-line :is(label, input, .refusal, button)"))
  expect parts.size == 7
    and parts.all(part => part.x >= 0.0 and part.width > 100.0 and part.x + part.width <= 360.0)
  expect not tab.overflows_horizontally(css("html, .own-line, .own-line :is(label, small, button)"))
}

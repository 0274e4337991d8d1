import test_tabs { BrowserTab, becomes_true, css, wait }
import ../helpers { flip, number_of, open_evening, open_page, text_of }

with test_tabs

const find = "Find our best setting"

fn let_it_finish(tab: BrowserTab) {
  expect becomes_true(5s, () => tab.is_visible("The search has finished."))
}

fn pause_and_search(tab: BrowserTab) {
  tab.click("Pause")
  tab.click(find)
  let_it_finish(tab)
}

fn expect_the_openings_result(tab: BrowserTab) {
  expect text_of(tab, ".until") == "For the evening from 0:00 to 0:20"
  expect text_of(tab, ".finder h3") == "The best setting is fair turns alone."
  expect text_of(tab, ".finder .answer")
    == "Against doing nothing, it spares Maya's video call 9.25 s and Leo's online game 7.75 s of trouble. "
      + "It costs the uploads 0.1 MB: 3.9 MB instead of 4.0 MB. Nobody has any trouble."
}

test "the opening's best setting can be used, and the ticks choose again at once" {
  set_time_limit(240s)
  tab = open_page()
  pause_and_search(tab)
  expect_the_openings_result(tab)
  expect text_of(tab, ".apply") == "Use" and not tab.is_checked("Give each device a fair turn")
  tab.click(css(".apply"))
  expect text_of(tab, ".apply") == "In use" and tab.is_checked("Give each device a fair turn")

  for activity in judged { tab.click("Protect the {activity.name}") }
  expect text_of(tab, ".finder h3") == "No remedy is called for."
  expect text_of(tab, ".finder .answer")
    == "Some trouble remains: 9.25 of 20 s for Maya's video call (not protected) and "
      + "7.75 of 20 s for Leo's online game (not protected)."

  tab.click(find)
  tab.click("Start over")
  wait(1s)
  expect tab.count(css(".result, .finder progress")) == 0 and tab.is_checked("Protect the film")
}

test "a search shows its progress, and stopping it leaves the last result" {
  set_time_limit(240s)
  tab = open_page()
  pause_and_search(tab)
  tab.click("Resume")
  wait(1s)
  tab.click(find)
  expect text_of(tab, ".tried") == "Tried 0 of 30 settings" and tab.is_disabled(find)
  wait(55ms)
  expect 0.0 < number_of(tab, ".tried") < 30.0
  expect_the_openings_result(tab)
  tab.click("Stop")
  wait(1s)
  expect tab.is_visible("The search was stopped.") and tab.is_enabled(find)
  expect_the_openings_result(tab)
}

// Gives the packet count two seconds after some changes.
fn carry_on(tab: BrowserTab) -> List<Text> {
  wait(50ms)
  tab.click("Resume")
  flip(tab, "download")
  tab.type("Cap big transfers", "40")
  wait(2s)
  tab.texts(css(".books td"))
}

test "the search and the evening don't alter each other, and a new plan ends it" {
  set_time_limit(240s)
  tab = open_page()
  tab.click("Pause")
  unsearched = carry_on(tab)
  wait(200ms)
  tab.click("Start over")
  tab.click("Pause")
  tab.click(find)
  expect carry_on(tab) == unsearched
  expect_the_openings_result(tab)

  tab.click(find)
  tab.type("Internet plan", "basic")
  wait(9750ms)
  expect tab.count(css(".result, .finder progress")) == 0
  expect text_of(tab, ".clock") == "0:09" and tab.is_disabled(find)
  wait(250ms)
  expect text_of(tab, ".clock") == "0:10" and tab.is_enabled(find)
}

test "a quiet evening calls for no remedy" {
  set_time_limit(240s)
  tab = open_evening("family", ["call", "game"])
  wait(20s)
  pause_and_search(tab)
  expect text_of(tab, ".finder h3") == "No remedy is called for."
  expect text_of(tab, ".finder .answer") == "Nobody has any trouble."
}

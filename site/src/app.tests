import test_tabs { css, wait }
import ./helpers { flip, open_page }

with test_tabs

test "the page fits a phone and a tablet, with everything switched on" {
  set_time_limit(120s)
  tab = open_page()
  for activity in ["sync", "download"] { flip(tab, activity) }
  wait(2s)
  for width in [360, 820] {
    tab.resize(width, 800)
    expect not tab.overflows_horizontally(css("html"))
  }
}

test "pressing things at random never breaks the page" {
  set_time_limit(240s)
  tab = open_page()
  tab.run_random_steps(40)
  expect tab.count(css(".room")) == 6
}

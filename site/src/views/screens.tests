import test_tabs { BrowserTab, css, wait }
import ../helpers { flip, number_in, number_of, open_evening, open_page, text_of }

with test_tabs

// How many poses the others see Maya in, over two seconds.
fn poses(tab: BrowserTab) -> Int {
  var seen = Set<Text?>()
  for _ in 0..8 {
    wait(250ms)
    seen.add(tab.attribute(css(".picture > .head"), "transform"))
  }

  seen.size
}

test "the call's picture freezes and breaks up, until the backup stops" {
  set_time_limit(120s)
  tab = open_page()
  expect poses(tab) <= 4 and tab.count(css(".glitch")) > 0
  flip(tab, "backup")
  wait(4s)
  expect poses(tab) >= 7 and tab.count(css(".glitch")) == 0
}

test "the film's bar is as long as its buffer" {
  set_time_limit(120s)
  tab = open_page()
  wait(3s)
  width = tab.attribute(css(".buffer"), "width")?.to_int() else -1
  expect F64(width / 10) == number_of(tab, ".of-film .figures small")
}

// How far Leo's car is from where he has steered to.
fn steering_gap(tab: BrowserTab) -> F64 {
  places = [".car", ".steering"].map(
    part => number_in((tab.attribute(css(part), "transform") else "").replace("(", " "))
  )
  (places[0] - places[1]).abs()
}

// The two cross as the steering turns back, so one look isn't enough.
fn widest_gap(tab: BrowserTab) -> F64 {
  var widest = 0.0
  for _ in 0..4 {
    wait(250ms)
    widest = max(widest, steering_gap(tab))
  }

  widest
}

// The steering moves at most 67 units a second, so a round trip of 30 ms is 2 units.
test "the car lags behind the steering by the game's round trip" {
  set_time_limit(120s)
  tab = open_page()
  expect widest_gap(tab) > 20.0
  tab.click("Give each device a fair turn")
  wait(4s)
  expect widest_gap(tab) <= 2.0
}

test "the film's picture is as blurred as the quality that's playing, and not the one being fetched" {
  set_time_limit(120s)
  tab = open_evening("100/10", ["call", "game", "film"])
  tab.click("Resume")
  wait(1500ms)
  expect text_of(tab, ".of-film .figures strong") == "360p"
    and tab.count(css(".film.is-lowest")) == 1
}

import test_tabs { BrowserTab, css, role, wait }
import ../helpers { flip, number_of, open_page, text_of }

with test_tabs

data Bar { at: F64, top: F64, height: F64 }

fn bars(tab: BrowserTab, activity: Str) -> List<Bar> {
  path = tab.attribute(css(".plot .of-{activity}"), "d") else ""
  path.split('M').list()[1..].map(bar => {
    numbers = bar
      .replace("h1v", " ")
      .replace("h-1z", "")
      .words()
      .list()
      .map(word => word.to_float() else -1.0)
    Bar { at: numbers[0], top: numbers[1], height: numbers[2] }
  })
}

// The evening is 20 seconds old, and the backup began 8 seconds ago, which is 32 columns.
test "the backup's band begins when it did, sits on the call's, and agrees with the call's room" {
  tab = open_page()
  expect tab.texts(css(".scale span")) == ["1,000 ms", "500 ms", "0 ms"]
  (backup, call) = (bars(tab, "backup"), bars(tab, "call"))
  expect backup.size == 32 and backup[0].at == 208.0
  (newest, below) = (backup[31], call[call.size - 1])
  expect (newest.top + newest.height - below.top).abs() < 0.02
  expect (below.top + below.height - 100.0).abs() < 0.02

  charted_ms = backup[24..].map(bar => bar.height).sum() / 8.0 * 10.0
  expect (charted_ms - number_of(tab, ".room.of-call li.of-backup span:last-child")).abs() < 10.0
  expect bars(tab, "sync").is_empty()
}

test "the tracks show when each activity ran, and each setting that the router has had" {
  set_time_limit(120s)
  tab = open_page()
  expect tab.attribute(css(".track.of-backup span"), "style") == "left: 86.67%; width: 13.33%;"
  expect tab.count(css(".track.of-sync span")) == 0
  flip(tab, "backup")
  tab.click("Give each device a fair turn")
  tab.type("Cap big transfers", "35")
  wait(2s)
  flip(tab, "backup")
  wait(1s)
  expect tab.count(css(".track.of-backup span")) == 2
  expect tab.texts(css(".track.settings span"))
    == ["512 kB queue", "512 kB queue, 35% cap, fair turns"]
}

test "an activity that hasn't run has an empty chart, which says so" {
  tab = open_page()
  tab.click(role(:tab, "download"))
  expect text_of(tab, ".plot") == "No wait has been measured for Ivy's download in the last minute."
  expect bars(tab, "backup").is_empty()
}

import test_tabs { BrowserTab, css, wait }
import ../helpers {
  call_text, flip, number_of, open_evening, open_page, opening_four, play_until, text_of,
}
import ../settings { Settings }

with test_tabs

test "the verdict names the backup, with the same figures as the call's room" {
  tab = open_page()
  expect text_of(tab, ".attic h2") == "Sam did. Maya's video call is breaking up."
  waited = text_of(tab, ".room.of-call h3").replace("Waits ", "").replace(" behind", "")
  cost = text_of(tab, ".room.of-call li.of-backup span:last-child")
  expect text_of(tab, ".evidence")
    == "An average round trip waits {waited}, mostly in the upload queue. For {cost} of that, the line is sending Sam's photo backup."
}

test "following the suggestions leads through each surprise to a calm house" {
  set_time_limit(120s)
  tab = open_page()
  story = [
    ("Try fair turns", "Nobody. All is well."),
    ("Now start Maya's file sync", "Maya and Sam did. Maya's video call is breaking up."),
    ("Try a cap of 50%", "Nobody. All is well."),
    ("Now start Ivy's download", "Nobody. All is well."),
  ]

  for (suggestion, verdict) in story {
    if suggestion == "Try a cap of 50%" {
      expect text_of(tab, ".next p") == "Fair turns can't part two things on one laptop."
    }

    tab.click(suggestion)
    expect text_of(tab, ".next") == "Watch what happens…"
    wait(7s)
    expect text_of(tab, ".attic h2") == verdict
  }

  expect tab.count(css(".next button")) == 0
}

test "an empty house is quiet, and the way out is to start the call" {
  set_time_limit(120s)
  tab = open_page()
  for activity in ["call", "backup", "game", "film"] { flip(tab, activity) }
  expect text_of(tab, ".attic h2") == "Nobody. The house is quiet."
  wait(7s)
  tab.click("Now start Maya's video call")
  expect tab.is_checked(css(".room.of-call input"))
}

test "a queue that's too short is blamed for loss, along with those who fill the line" {
  set_time_limit(120s)
  tab = open_page()
  for activity in ["sync", "game", "film"] { flip(tab, activity) }
  tab.type("Resize the queue", "0")
  tab.type("Internet plan", "basic")

  // The loss is worst while the two uploads are still speeding up.
  wait(1500ms)
  expect text_of(tab, ".attic h2") == "Maya and Sam did. Maya's video call is losing packets."
  lost = number_of(tab, ".room.of-call .figures small")
  expect lost >= 3.0 and number_of(tab, ".evidence") == lost
}

test "all isn't well while a new game's first packets are still behind the backup" {
  set_time_limit(120s)
  tab = open_page()
  for activity in ["call", "game", "film"] { flip(tab, activity) }
  wait(7s)
  flip(tab, "game")
  wait(500ms)
  expect number_of(tab, ".up .occupants .of-game") > 10.0
  expect text_of(tab, ".attic h2") == "It's too soon to tell."
  wait(1s)
  expect text_of(tab, ".attic h2") == "Sam did. Leo's online game is unplayable."
}

test "a download that fills the line is named when the film is short of speed" {
  set_time_limit(120s)
  tab = open_evening("25/3", ["download", "film"], Settings { queue_step: 1 })
  play_until(tab, "0:20")
  expect text_of(tab, ".attic h2") == "Ivy did. Gran's film is short of speed."
  expect text_of(tab, ".evidence")
    == "It isn't getting all the data that it needs. Ivy's download is using 20.1 of the 25 Mbit/s coming down."
}

test "two uploads that fill the line are named when the call is losing packets" {
  set_time_limit(120s)
  tab = open_evening("25/3", ["call", "sync", "backup"], Settings { queue_step: 0 })
  play_until(tab, "0:35")
  expect text_of(tab, ".attic h2") == "Maya and Sam did. Maya's video call is losing packets."
  expect text_of(tab, ".evidence")
    == "The router has no room for 5.5% of them going up, and drops them. Maya's file sync is using 1.0 and Sam's photo backup 1.1 of the 3 Mbit/s going up."
}

// The film's first burst overflows the short queue, though the line is far from full on the whole.
test "the headline names nobody for loss on a line that isn't full" {
  tab = open_evening("25/3", ["call", "film"], Settings { queue_step: 1 })
  tab.click("Resume")
  wait(750ms)
  expect number_of(tab, ".down .load") < 22.5
  expect text_of(tab, ".attic h2") == "Maya's video call is losing packets."
}

fn offers(tab: BrowserTab) -> List<Text> { tab.texts(css(".next button")) }

test "a call that's stuck behind its own backlog is told of as waiting, and shorter queues free it" {
  set_time_limit(240s)
  tab = open_evening("16/1", ["call", "backup"])
  play_until(tab, "0:10")
  flip(tab, "backup")
  play_until(tab, "0:30")
  expect text_of(tab, ".attic h2") == "Maya's video call is breaking up."
  expect text_of(tab, ".evidence")
    == "An average round trip waits 4,082 ms, mostly in the upload queue. The call waits 4,082 ms behind its own packets."
  tab.click("Try a 32 kB queue")
  play_until(tab, "0:40")
  expect call_text(tab) == "Choppy at 277 ms"
  tab.click("Try a 16 kB queue")
  play_until(tab, "0:50")
  expect call_text(tab) == "Clear at 147 ms"
}

test "a film on a line that's too slow for 4K isn't blamed on a sliver of its wait" {
  set_time_limit(120s)
  tab = open_evening("10/20", ["film", "backup"])
  play_until(tab, "0:30")
  expect text_of(tab, ".room.of-film h3") == "Waits 325 ms behind"
  expect text_of(tab, ".attic h2") == "Gran's film is short of speed."
  expect text_of(tab, ".evidence")
    .ends_with(" At 10 Mbit/s coming down, the line is too slow for 4K.")
  expect offers(tab) == []
}

test "those who cost a call part of its wait are named, beside its own larger part" {
  set_time_limit(240s)
  tab = open_evening("12/1.1", ["call", "game", "film"])
  play_until(tab, "1:00")
  expect text_of(tab, ".attic h2") == "Leo and Gran did. Maya's video call is breaking up."
  expect text_of(tab, ".evidence")
    == "An average round trip waits 1,709 ms, mostly in the upload queue. "
      + "For 189 ms of that, the line is sending Leo's online game and Gran's film. "
      + "The call waits 1,520 ms behind its own packets."
  expect offers(tab) == ["Try a 32 kB queue"]
}

test "on a narrow upload, the roof offers a cap that leaves room for the call, then a short queue" {
  set_time_limit(240s)
  tab = open_evening("16/1.8", opening_four)
  play_until(tab, "0:30")
  tab.click("Try a cap of 30%")
  play_until(tab, "0:45")
  expect call_text(tab) == "Breaking up at 1,073 ms"
  tab.click("Try a 32 kB queue")
  play_until(tab, "1:00")
  expect text_of(tab, ".attic h2") == "Nobody. All is well." and call_text(tab) == "Clear at 39 ms"
}

test "Maya's sync is no reason against fair turns when her call waits coming down" {
  set_time_limit(240s)
  tab = open_evening("10/50", ["call", "sync", "download"])
  play_until(tab, "0:30")
  expect text_of(tab, ".attic h2").starts_with("Ivy did.")
  expect text_of(tab, ".next p") == "What if nobody could hog the queue?"
  tab.click("Try fair turns")
  play_until(tab, "0:45")
  expect call_text(tab) == "Clear at 92 ms"
}

test "when her call waits going up beside her sync, the roof tells of one laptop and offers a cap" {
  set_time_limit(120s)
  tab = open_evening("25/3", ["call", "sync", "backup"], Settings { is_fair: true })
  play_until(tab, "0:30")
  expect text_of(tab, ".attic h2").starts_with("Sam did.")
  expect text_of(tab, ".next p") == "Fair turns can't part two things on one laptop."
  expect offers(tab) == ["Try a cap of 50%"]
}

test "a cap is offered with no word of one laptop when her call waits coming down" {
  set_time_limit(120s)
  tab = open_evening("2/50", ["call", "sync", "download"])
  play_until(tab, "0:10")
  expect text_of(tab, ".evidence").contains("mostly in the download queue")
  expect text_of(tab, ".next p") == "A queue only builds when the line is asked for too much."
  expect offers(tab) == ["Try a cap of 40%"]
}

test "three who hold up a game are named in their own colors, and fair turns are offered" {
  set_time_limit(120s)
  tab = open_evening("10/2", ["game", "sync", "backup", "download"])
  play_until(tab, "0:30")
  expect text_of(tab, ".attic h2") == "Maya, Sam and Ivy did. Leo's online game is unplayable."
  expect ["sync", "backup", "download"].map(it => text_of(tab, ".attic .culprit.of-{it}"))
    == ["Maya", "Sam", "Ivy"]
  expect text_of(tab, ".evidence")
    == "An average round trip waits 2,125 ms, mostly in the upload queue. For 2,052 ms of that, "
      + "the line is sending Maya's file sync, Sam's photo backup and Ivy's download."
  expect offers(tab) == ["Try fair turns"]
}

test "a film on a line that's too slow is offered fair turns, then a cap, and then nothing" {
  set_time_limit(240s)
  tab = open_evening("12/2", ["film", "download"], Settings { queue_step: 1 })
  play_until(tab, "0:20")
  expect text_of(tab, ".attic h2") == "Ivy did. Gran's film is short of speed."
  expect text_of(tab, ".evidence")
    == "It isn't getting all the data that it needs. Ivy's download is using 9.5 of the 12 Mbit/s "
      + "coming down. At 12 Mbit/s coming down, the line is too slow for 4K."
  tab.click("Try fair turns")
  play_until(tab, "0:35")
  tab.click("Try a cap of 50%")
  play_until(tab, "0:50")
  expect text_of(tab, ".attic h2") == "Ivy did. Gran's film is short of speed."
  expect text_of(tab, ".evidence").contains("Ivy's download is using 6.0 of the 12 Mbit/s")
  expect text_of(tab, ".next") == "Further down, you can see how other settings would have done."
}

test "once the backup stops, a blurry film is recovering, with nothing to try, until all is well" {
  set_time_limit(240s)
  tab = open_evening("50/5", ["film", "backup"], Settings { queue_step: 6 })
  play_until(tab, "0:30")
  expect text_of(tab, ".attic h2") == "Sam did. Gran's film is blurry."
  flip(tab, "backup")
  play_until(tab, "0:36")
  expect text_of(tab, ".attic h2") == "Gran's film is recovering."
  expect text_of(tab, ".evidence")
    == "It's fetching 4K again, but first it has to play what it fetched while the line was slow."
  expect text_of(tab, ".next") == "Further down, you can see how other settings would have done."
  play_until(tab, "0:50")
  expect text_of(tab, ".attic h2") == "Nobody. All is well."
  expect text_of(tab, ".attic .relief") == "Nobody."
}

test "on an upload with no room beside the call, the lowest cap is offered, then a short queue" {
  set_time_limit(240s)
  tab = open_evening("16/1", ["call", "backup"])
  play_until(tab, "0:20")
  expect text_of(tab, ".attic h2") == "Sam did. Maya's video call is breaking up."
  expect text_of(tab, ".evidence")
    == "An average round trip waits 4,085 ms, mostly in the upload queue. "
      + "For 666 ms of that, the line is sending Sam's photo backup. "
      + "The call waits 3,419 ms behind its own packets."
  tab.click("Try a cap of 10%")
  play_until(tab, "0:40")
  expect text_of(tab, ".next p") == "A shorter queue can't hold as long a wait."
  expect offers(tab) == ["Try a 32 kB queue"]
  expect text_of(tab, ".room.of-backup .figures small") == "1 GB takes all night"
}

test "the roof keeps its height when it adds the victim's own wait" {
  set_time_limit(240s)
  tab = open_evening("12/1.1", ["call", "game", "film"])
  tab.resize(each(1280, 390), 800)
  height = tab.bounding_box(css(".evidence")).height
  play_until(tab, "0:08")
  expect text_of(tab, ".evidence").contains("Gran's film. The call waits ")
  expect (tab.bounding_box(css(".evidence")).height - height).abs() < 1.0
}

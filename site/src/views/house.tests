import test_tabs { css, role, wait }
import ../helpers {
  all_six, flip, mood_of, moods, number_in, number_of, open_evening, open_page, opening, play_until,
  style_number, text_of, what_if,
}
import ../reading { reading_of }
import ../settings { Settings, family_plan }

with test_tabs

test "the page opens with the backup ruining the call, and names it" {
  tab = open_page()
  expect moods(tab) == ["Breaking up", "Off", "Uploading", "Unplayable", "Off", "Sharp"]

  // The queue holds up to 819 ms, and the backup has about 3.9 of the 5 Mbit/s that drain it.
  waited = number_of(tab, ".room.of-call h3")
  expect 570.0 < waited <= 819.0
  expect (number_of(tab, ".room.of-call .figures strong") - waited - 26.0).abs() <= 1.0
  expect tab.texts(css(".room.of-call li span:first-child"))[..2]
    == ["Sam's photo backup", "Its own packets"]
  expect 0.74 < number_of(tab, ".room.of-call li.of-backup span:last-child") / waited < 0.82
}

test "a call alone takes two crossings and 2 ms on the wire, and nobody is named" {
  set_time_limit(120s)
  tab = open_page()
  for activity in ["backup", "game", "film"] { flip(tab, activity) }
  wait(4s)
  expect moods(tab) == ["Clear", "Off", "Off", "Off", "Off", "Off"]
  expect tab.texts(css(".figures *")) == ["26 ms", "round trip, 0% lost"]
  expect text_of(tab, ".causes") == "Hardly waits at all"
}

test "a backup alone gets the whole line, and waits behind only itself" {
  set_time_limit(120s)
  tab = open_page()
  for activity in ["call", "game", "film"] { flip(tab, activity) }
  wait(4s)
  expect tab.texts(css(".figures *")) == ["5.0 Mbit/s", "1 GB takes 27 min"]
  expect tab.texts(css(".causes li span:first-child")) == ["Its own packets"]
}

test "a film that's restarted begins with an empty buffer, and fills it on a quiet line" {
  set_time_limit(120s)
  tab = open_page()
  for activity in ["backup", "film"] { flip(tab, activity) }
  wait(2s)
  flip(tab, "film")
  expect mood_of(tab, "film") == "Starting"
  expect tab.texts(css(".of-film .figures *")) == ["…", "0 of 16 s buffered"]
  wait(15s)
  expect text_of(tab, ".of-film .figures strong") == "4K" and mood_of(tab, "film") == "Sharp"
  expect number_of(tab, ".of-film .figures small") >= 13.0
}

test "the bar of causes is divided as the figures under it are" {
  tab = open_page()
  for cause in ["backup", "call"] {
    microseconds = style_number(tab, ".room.of-game .shares .of-{cause}", "flex-grow")
    expect (microseconds / 1000.0).round()
      == number_of(tab, ".room.of-game li.of-{cause} span:last-child")
  }
}

test "each room shows its own wait, and beside each name that activity's share" {
  set_time_limit(120s)
  home = opening().household
  tab = open_page()
  for activity in [Activity.call, :backup, :game, :film] {
    room = ".room.of-{activity.name}"
    reading = reading_of(activity, home.history.last(2000), family_plan)
    expect text_of(tab, "{room} h3") == "Waits {reading.wait_ms} ms behind"
    expect reading.causes.size == 4 and reading.causes[3].microseconds >= 1000
    others = "{(F64(reading.causes[3].microseconds) / 1000.0).round().to_fixed(0)} ms"
    expect tab.texts(css("{room} li span"))
      == reading.causes[..3].flat_map(cause => [
        if cause.activity == activity { Text("Its own packets") } else { cause.activity.title() },
        "{(F64(cause.microseconds) / 1000.0).round().to_fixed(0)} ms",
      ]) + ["Others", others]

    // The bar has every cause of a millisecond or more, so it's the whole wait but for the rest.
    drawn = reading.causes.filter(cause => cause.microseconds >= 1000)
    expect tab.count(css("{room} .shares span")) == drawn.size
    for cause in drawn {
      expect style_number(tab, "{room} .shares .of-{cause.activity.name}", "flex-grow")
        == F64(cause.microseconds)
    }
  }
}

test "an upload whose first packets are still behind the backup isn't said to hardly wait" {
  set_time_limit(120s)
  tab = open_page()
  flip(tab, "sync")
  wait(500ms)
  expect number_of(tab, ".up .occupants .of-sync") > 0.0
  expect text_of(tab, ".room.of-sync .causes") == "No wait measured yet"
  tab.click(role(:tab, "file sync"))
  expect text_of(tab, ".plot")
    == "No wait has been measured for Maya's file sync in the last minute."
}

// With one lane, whatever joins 300 kB in the upload queue has 480 ms to wait.
test "from the moment that it's switched on, no room makes light of a long queue" {
  set_time_limit(120s)
  activity = each(Activity.all)
  tab = open_page()
  if activity == :backup { flip(tab, "sync") }
  if activity is not :sync | :download { flip(tab, activity.name) }
  wait(4s)
  flip(tab, activity.name)
  var heading = ""
  for _ in 0..8 {
    expect number_of(tab, ".up .fill") >= 300.0
    heading = text_of(tab, ".room.of-{activity.name} h3")
    is_open_ended = heading == "No wait measured yet" or heading.starts_with("Waits at least ")
    expect is_open_ended or (heading.starts_with("Waits ") and number_in(heading) >= 480.0)
    wait(250ms)
  }

  expect number_in(heading) >= 480.0 and not heading.contains("at least")
}

// Of the call's packets, 11 of 199 were dropped going up, and none of 200 coming down. Over the
// comparison's 10 seconds, it's 33 of 999 going up.
test "a call that loses 5.5% of what Maya sends is choppy, in its room and in the comparison" {
  set_time_limit(120s)
  tab = open_evening("25/3", ["call", "sync", "backup"], Settings { queue_step: 0 })
  play_until(tab, "0:35")
  expect mood_of(tab, "call") == "Choppy"
  expect text_of(tab, ".room.of-call .figures small") == "round trip, 5.5% lost going up"
  expect what_if(tab).cell("What happened", "Maya's call") == "62 ms 3.3% lost"
  expect tab.texts(css(".what-if .mood.is-strained"))[0] == "62 ms"
  expect text_of(tab, ".evidence")
    .starts_with("The router has no room for 5.5% of them going up, and drops them.")
}

test "with everything on, the call's causes and Others make up its wait" {
  set_time_limit(120s)
  tab = open_evening("50/5", all_six)
  play_until(tab, "0:20")
  expect text_of(tab, ".room.of-call h3") == "Waits 738 ms behind"
  expect tab.texts(css(".room.of-call li span:first-child"))
    == ["Maya's file sync", "Sam's photo backup", "Its own packets", "Others"]
  expect tab.texts(css(".room.of-call li span:last-child"))
    == ["263 ms", "255 ms", "153 ms", "67 ms"]
  expect text_of(tab, ".room.of-call .figures small") == "round trip, 7.0% lost coming down"
  expect text_of(tab, ".attic h2") == "Maya and Sam did. Maya's video call is breaking up."
  expect text_of(tab, ".evidence").contains("For 518 ms of that")
}

test "a film with two causes has no Others, though they're rounded to less than its wait" {
  set_time_limit(120s)
  tab = open_evening("25/3", ["download", "film"], Settings { queue_step: 1 })
  play_until(tab, "0:20")
  expect text_of(tab, ".room.of-film h3") == "Waits 7 ms behind"
  expect tab.texts(css(".room.of-film li span"))
    == ["Ivy's download", "5 ms", "Its own packets", "1 ms"]
}

test "on a phone, a long cause stays inside its room, with everything else there" {
  set_time_limit(120s)
  tab = open_page()
  tab.resize(360, 800)
  for activity in ["sync", "download"] { flip(tab, activity) }
  wait(12s)
  expect tab.texts(css(".room.of-call li")).has("Sam's photo backup 408 ms")
  for activity in Activity.all {
    room = tab.bounding_box(css(".room.of-{activity.name}"))
    for part in tab.bounding_boxes(css(".room.of-{activity.name} :is(.screen, input, li span)")) {
      // A room has 10 pixels of padding.
      expect part.x + part.width <= room.x + room.width - 10.0
    }
  }

  expect not tab.overflows_horizontally(css(".room, .room li, .room li span"))
}

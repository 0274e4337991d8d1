import test_tabs { BrowserTab, css, wait }
import ../helpers {
  flip, number_of, open_evening, open_page, open_paused, play_until, style_number, text_of,
  use_speeds,
}

with test_tabs

data Stripe { x: F64, row: F64, width: F64 }

fn drawn(tab: BrowserTab, activity: Str) -> List<Stripe> {
  path = tab.attribute(css(".up .tube .of-{activity}"), "d") else ""
  path.split('M').list()[1..].map(stripe => {
    numbers = stripe
      .replace("h", " ")
      .replace("v", " ")
      .words()
      .list()
      .map(word => word.to_float() else -1.0)
    Stripe { x: numbers[0], row: numbers[1], width: numbers[2] }
  })
}

test "each packet that's counted is drawn, end to end, and they fill as much as the heading says" {
  tab = open_page()
  var all = List<Stripe>()
  for activity in ["call", "backup", "game", "film"] {
    stripes_drawn = drawn(tab, activity)
    expect F64(stripes_drawn.size) == number_of(tab, ".up .occupants .of-{activity}")
    all.append(stripes_drawn)
  }

  all.sort_by(stripe => (stripe.x * 100.0).round().to_int() else 0)
  var end = 0.0
  for stripe in all {
    expect (stripe.x - end).abs() < 0.02 and stripe.row == 0.0
    end = stripe.x + stripe.width
  }

  expect end > 700.0 and (end * 0.512 - number_of(tab, ".up .fill")).abs() < 1.01
}

test "receipts are named as such, in the queue that runs against their transfer" {
  tab = open_page()
  expect text_of(tab, ".up .occupants .of-film").ends_with(" film receipts")
  expect text_of(tab, ".up .occupants .of-backup").ends_with(" photo backup")
  expect text_of(tab, ".down .occupants .of-backup").ends_with(" photo backup receipts")
}

test "the pin says how many packets are drawn ahead of it, and works its way to the front" {
  set_time_limit(120s)
  tab = open_page()
  tab.click("Slow motion")
  ahead = number_of(tab, ".up .pin")
  x = style_number(tab, ".up .pin", "--along") * 10.0
  stripes_ahead = ["call", "backup", "game", "film"].sum(
    activity => drawn(tab, activity).count(stripe => stripe.x < x - 0.5)
  )
  expect (F64(stripes_ahead) - ahead).abs() <= 2.0
  wait(1s)
  expect number_of(tab, ".up .pin") < ahead
}

test "with fair turns the backup waits in Sam's row, and the call's is all but empty" {
  set_time_limit(120s)
  tab = open_page()
  tab.click("Give each device a fair turn")
  wait(3s)
  expect tab.texts(css(".up .owners span"))[1] == "Sam"
  expect drawn(tab, "backup").size > 100 and drawn(tab, "backup").all(stripe => stripe.row == 1.0)
  expect drawn(tab, "call").size <= 1 and tab.count(css(".up .pin")) == 0
}

test "the load on each line is what's running, and shrinking a full queue drops what doesn't fit" {
  set_time_limit(120s)
  tab = open_page()
  flip(tab, "film")
  wait(4s)

  // Coming down are the call's 1.0, the game's 0.08 and 0.13 of receipts for the backup.
  expect tab.texts(css(".load")) == ["Using 5.0 of 5 Mbit/s", "Using 1.2 of 50 Mbit/s"]
  tab.type("Resize the queue", "0")
  wait(600ms)
  expect number_of(tab, ".up .fill") <= 16.0 and number_of(tab, ".up .drops") > 200.0
  expect text_of(tab, ".down .fill") == "0 of 16 kB" and tab.count(css(".down .drops")) == 0
}

test "each line is as thick as its capacity, and each activity fills its share of it" {
  tab = open_page()
  expect style_number(tab, ".up .line", "height") == 10.0
    and style_number(tab, ".down .line", "height") == 100.0
  backup_megabits = number_of(tab, ".room.of-backup .figures strong")
  expect (style_number(tab, ".up .line .of-backup", "height") - backup_megabits * 20.0).abs() <= 1.1
  expect (style_number(tab, ".down .line .of-call", "height") - 2.0).abs() <= 0.1
  expect style_number(tab, ".up .line .of-download", "height") == 0.0
}

test "the wider way is drawn at full thickness, the other in proportion, and the lead says which" {
  tab = open_paused()
  for (down, up, thicknesses, said) in [
    ("36.8", "2.4", [6.52, 100.0], "the way out of the house is the narrow one"),
    ("200", "1", [0.5, 100.0], "the way out of the house is the narrow one"),
    ("2", "50", [100.0, 4.0], "the way into the house is the narrow one"),
    ("20", "20", [100.0, 100.0], "the ways in and out of the house are equally wide"),
  ] {
    use_speeds(tab, down, up)
    expect ["up", "down"].map(way => style_number(tab, ".{way} .line", "height")) == thicknesses
    expect text_of(tab, "[aria-label='The queues'] .lead")
      == "Each stripe is a packet waiting its turn, and {said}. Slow motion lets you follow a packet through."
  }
}

test "on 10/20 a download spoils the call, and the way out is drawn twice as thick, in its place" {
  set_time_limit(120s)
  tab = open_evening("10/20", ["call", "download"])
  play_until(tab, "0:20")
  expect text_of(tab, ".attic h2") == "Ivy did. Maya's video call is breaking up."
  expect text_of(tab, ".evidence").contains("mostly in the download queue")
  expect text_of(tab, ".room.of-call .figures strong") == "425 ms"
  expect text_of(tab, ".room.of-call li.of-download") == "Ivy's download 360 ms"
  expect tab.texts(css(".load")) == ["Using 1.1 of 20 Mbit/s", "Using 10.0 of 10 Mbit/s"]
  tab.click("Why does one upload do so much harm?")
  expect tab.screen().contains("the way into the house is the slower one")
    and not tab.screen().contains("way out")

  expect tab.bounding_box(css(".up .line")).height
    == 2.0 * tab.bounding_box(css(".down .line")).height
  for way in ["up", "down"] {
    (line, path) = (tab.bounding_box(css(".{way} .line")), tab.bounding_box(css(".{way} .path")))
    expect line.y >= path.y and line.y + line.height <= path.y + path.height
  }
}

test "a queue that's shrunk during a pause says that it has yet to be cut, and is on resuming" {
  set_time_limit(120s)
  tab = open_page()
  tab.click("Pause")
  held = number_of(tab, ".up .fill").to_fixed(0)
  tab.type("Resize the queue", "0")
  expect text_of(tab, ".up .fill") == "{held} kB, to be cut to 16"
  tab.click("Resume")
  wait(600ms)
  expect text_of(tab, ".up .fill").ends_with(" of 16 kB")
}

test "at no size is either queue said to be fuller than full" {
  set_time_limit(120s)
  way = each("up", "down")
  tab = open_page()
  if way == "down" {
    for activity in ["backup", "film", "download"] { flip(tab, activity) }
    wait(4s)
  }

  tab.click("Pause")
  held = number_of(tab, ".{way} .fill")
  expect held > 64.0
  for step in reverse 0..=6 {
    tab.type("Resize the queue", "{step}")
    expect number_of(tab, ".{way} .fill") == held
    expect text_of(tab, ".{way} .fill").contains(" of ") == (held <= number_of(tab, ".size output"))
  }
}

// How figures are written on the page.
import ./loss { Loss }
import ./reading { Reading }
import ./settings { QueueStep, Settings, kilobytes_at, uncapped }

pub fn ms_text(ms: Int) -> Text { "{ms.with_commas()} ms" }

// Without a round trip, the wait in one direction is still unknown.
pub fn wait_text(reading: Reading) -> Text {
  if reading.delay_ms is none {
    "at least {ms_text(reading.wait_ms)}"
  } else {
    ms_text(reading.wait_ms)
  }
}

pub fn clock_text(ms: Int) -> Text { "{ms / 60_000}:{(ms / 1000 % 60).zero_pad(2)}" }

pub fn list_text(items: [Text]) -> Text {
  if items.size < 2 { return items.join("") }
  "{items[..items.size - 1].join(", ")} and {items[items.size - 1]}"
}

pub fn speed_text(megabits: F64) -> Text { "{megabits.to_fixed(1)} Mbit/s" }

// A line's speed, without its unit.
pub fn tenths_text(tenths: Int) -> Text {
  if tenths % 10 == 0 { "{tenths / 10}" } else { "{tenths / 10}.{tenths % 10}" }
}

pub fn percent_text(percent: F64) -> Text {
  if 0.0 < percent < 0.05 {
    "<0.1%"
  } else if percent == 0.0 {
    "0%"
  } else {
    "{percent.to_fixed(1)}%"
  }
}

pub fn loss_text(loss: Loss) -> Text {
  if loss.dropped == 0 { return "0% lost" }
  "{percent_text(loss.percent())} lost {loss.direction.way}"
}

pub fn queue_size_text(step: QueueStep) -> Text { "{kilobytes_at(step).with_commas()} kB" }

pub fn settings_text(settings: Settings) -> Text {
  var text = "{queue_size_text(settings.queue_step)} queue"
  if settings.cap_percent != uncapped { text.add(", {settings.cap_percent}% cap") }
  if settings.is_fair { text.add(", fair turns") }
  text
}

// How long a gigabyte takes at this speed.
pub fn gigabyte_text(megabits: F64) -> Text {
  minutes = 8000.0 / 60.0 / max(megabits, 0.001)
  if minutes >= 600.0 { return "1 GB takes all night" }
  if minutes >= 120.0 { return "1 GB takes {(minutes / 60.0).to_fixed(0)} hours" }
  "1 GB takes {minutes.to_fixed(0)} min"
}

expect ms_text(1204) == "1,204 ms" and clock_text(605_999) == "10:05"
expect [10, 24, 200, 368, 2000].map(tenths_text) == ["1", "2.4", "20", "36.8", "200"]
expect queue_size_text(0) == "16 kB" and queue_size_text(6) == "1,024 kB"
expect [0.0, 0.01, 3.26].map(percent_text) == ["0%", "<0.1%", "3.3%"]
expect loss_text(Loss { delivered: 200 }) == "0% lost"
expect loss_text(Loss { direction: :down, dropped: 14, delivered: 186 }) == "7.0% lost coming down"
expect gigabyte_text(4.0) == "1 GB takes 33 min" and gigabyte_text(0.4) == "1 GB takes 6 hours"
expect list_text(["a"]) == "a" and list_text(["a", "b", "c"]) == "a, b and c"
expect gigabyte_text(0.0) == "1 GB takes all night"

test "a wait that's known in only one direction is at least that long" {
  reading = Reading { causes: [], wait_ms: 20, delay_ms: 46, longer_queue: :down, loss: Loss {} }

  expect wait_text(reading) == "20 ms"
  expect wait_text(Reading { ..reading, delay_ms: none }) == "at least 20 ms"
}

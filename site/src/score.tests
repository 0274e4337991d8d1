import ./evening { Evening }
import ./settings { basic_plan, family_plan }

test "the evening's score has her changes as she made them" {
  set_time_limit(120s)
  var evening = Evening(family_plan, Running.of([:call]))
  evening.advance(10_000, Settings {})
  evening.toggle(:backup)
  evening.advance(10_000, Settings {})
  evening.advance(10_000, Settings { is_fair: true })
  evening.toggle(:backup)
  evening.advance(90_000, Settings { is_fair: true })
  score = evening.card.score
  expect score.trouble_ms == [11_250, 0, 0, 0, 0, 0]
  expect score.on_ms == [120_000, 0, 20_000, 0, 0, 0]
  expect 10_450_000 <= score.uploaded_bytes < 10_550_000 and score.downloaded() is none
}

test "a quarter second that isn't over doesn't count" {
  var evening = Evening(basic_plan, Running.of([:call, :sync, :download]))
  evening.advance(1000, Settings {})
  score = evening.card.score
  evening.advance(249, Settings {})
  expect evening.card.score == score
  evening.advance(1, Settings {})
  expect evening.card.score.time_on(:call) == 1250
  expect evening.card.score.uploaded_bytes > score.uploaded_bytes
}

test "a call that's ended partway through a quarter second was on in it, but its room says Off" {
  (last_ms, more_on_ms, more_trouble_ms) =
    each((0, 0, 0), (1, 250, 0), (249, 250, 0), (250, 250, 250))
  var evening = Evening(basic_plan, Running.of([:call, :backup]))
  evening.advance(4000, Settings {})
  score = evening.card.score
  evening.advance(last_ms, Settings {})
  evening.toggle(:call)
  evening.advance(1000, Settings {})
  expect evening.card.score.time_on(:call) == 4000 + more_on_ms
  expect evening.card.score.trouble(:call) == score.trouble(:call) + more_trouble_ms
}

test "receipts aren't data, and nor are a call and a film" {
  var evening = Evening(family_plan, Running.of([:call, :film, :download]))
  evening.advance(1000, Settings {})
  expect evening.card.score.uploaded_bytes == 0 and evening.card.score.uploaded() is none
  expect evening.card.score.downloaded()
    == 1500 * evening.household.link(:down).queue.lane(:download).delivered
}

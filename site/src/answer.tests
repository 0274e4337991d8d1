import ./experience { Mood, experience_of }
import ./household { Household }
import ./settings { basic_plan }

expect [0, 250, 59_500, 7750, 3_600_000].map(seconds_text) == ["0", "0.25", "59.5", "7.75", "3,600"]
expect [49_999, 50_000, 1_999_950_000].map(megabytes_text) == ["0.0 MB", "0.1 MB", "2,000.0 MB"]
expect [20_000, 61_750].map(moment_text) == ["0:20", "1:01.75"]

const nothing = Score {
  on_ms: [60_000, 0, 30_000, 40_000, 60_000, 50_000],
  trouble_ms: [59_500, 0, 0, 7750, 0, 1000],
  uploaded_bytes: 4_040_000,
  downloaded_bytes: 90_000_000,
}

test "the answer owns up to trouble that the best setting adds, and to what it leaves" {
  score = Score {
    ..nothing,
    trouble_ms: [250, 0, 0, 0, 0, 6000],
    uploaded_bytes: 3_860_000,
    downloaded_bytes: 91_500_000,
  }

  settings = Settings { queue_step: 1, cap_percent: 90, is_fair: true }
  expect answer(Trial { settings, score }, nothing, [:call, :game]) == Answer {
    headline: "The best setting is a 32 kB queue, a cap of 90% and fair turns.",
    details: [
      "Against doing nothing, it would have spared Maya's video call 59.25 s and Leo's online game 7.75 s of trouble.",
      "It would have given Gran's film 5 s of trouble that doing nothing wouldn't.",
      "It would have cost the uploads 0.1 MB: 3.9 MB instead of 4.0 MB.",
      "It would have gained the download 1.5 MB: 91.5 MB instead of 90.0 MB.",
      "With it from 0:00, some trouble would have remained: 0.25 of 60 s for Maya's video call and 6 of 50 s for Gran's film (not protected).",
    ],
  }
}

test "the answer claims no gain that isn't there, and leaves out a transfer that was never on" {
  score = Score { on_ms: [0, 10_000, 0, 0, 0, 0], uploaded_bytes: 6_000_000 }
  expect answer(Trial { settings: Settings { queue_step: 3 }, score }, score, judged) == Answer {
    headline: "The best setting is a 128 kB queue alone.",
    details: [
      "Against doing nothing, it would have spared nobody any trouble.",
      "Either way, the uploads would have moved 6.0 MB.",
      "Nobody would have had any trouble with it from 0:00.",
    ],
  }
}

test "if the defaults win, their trouble is still told" {
  expect answer(Trial { settings: Settings {}, score: nothing }, nothing, judged) == Answer {
    headline: "No remedy is called for.",
    details: [
      "With the router's defaults from 0:00, some trouble would have remained: 59.5 of 60 s for Maya's video call, 7.75 of 40 s for Leo's online game and 1 of 50 s for Gran's film.",
    ],
  }
}

data Outline { trouble_quarters: [u8; 3], uploaded_bytes: u32, downloaded_bytes: u32 }

fn score_of(outline: Outline) -> Score {
  [call, game, film] =
    outline.trouble_quarters.map(quarters => 250 * Int(quarters)) else panic("three are judged")
  Score {
    on_ms: [64_000; 6],
    trouble_ms: [call, 0, 0, game, 0, film],
    uploaded_bytes: outline.uploaded_bytes,
    downloaded_bytes: outline.downloaded_bytes,
  }
}

test "whatever the scores, the answer tells what would have happened from 0:00, and not what is" (
  settings: Settings,
  best: Outline,
  undone: Outline,
  protected: List<Activity>,
) {
  trial = Trial { settings: each(settings, Settings {}), score: score_of(best) }
  told = answer(trial, score_of(undone), protected).details
  expect told.all(sentence => sentence.contains(" would have "))
  expect told.last() is some(last) and last.contains(" from 0:00")
}

fn room_at(activity: Activity, delay_ms: Int?, mood: Mood = :strained) -> Experience {
  var room = experience_of(activity, true, Household(basic_plan))
  (room.mood, room.reading.delay_ms) = (mood, delay_ms)
  room
}

test "the warning is for a call from 150 ms and a game from 100, if it's on and scored no trouble" {
  rooms = [room_at(:call, 150), room_at(:game, 100), room_at(:film, 900)]
  expect full_queue_warning(Score {}, rooms) is some(both)
    and both.starts_with("Maya's video call and Leo's online game are delayed now")
  expect full_queue_warning(Score { trouble_ms: [250, 0, 0, 0, 0, 0] }, rooms) is some(one)
    and one.starts_with("Leo's online game is delayed now")
  expect full_queue_warning(Score {}, [room_at(:call, 149), room_at(:game, 99)]) is none
  expect full_queue_warning(Score {}, [room_at(:call, 900, mood: :off), room_at(:game, none)])
    is none
}

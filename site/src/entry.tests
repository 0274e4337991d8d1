// What the boxes show once these speeds have been used, or which of them are refused.
fn outcome(down: Str, up: Str) -> Text {
  match read_entry(Typed { down, up }) {
    :accepted(plan) => "{Typed.of(plan).down}/{Typed.of(plan).up}"
    :refused(boxes) => "refused {boxes.map(box => "{box.name}").join(" and ")}"
  }
}

test "a speed has a point or a comma, and is rounded to the nearest tenth, halves up" {
  expect outcome("36,84", " 2.35 ") == "36.8/2.4" and outcome("36.8", "1.15") == "36.8/1.2"
  expect outcome("20.0", "9.95") == "20/10" and outcome("007", "1,000") == "7/1"
  expect outcome("5.", ",95") == "5/1" and outcome("\u{a0}10\t", "20") == "10/20"
  expect outcome("{"0".repeat(40)}8", "2.34{"9".repeat(40)}") == "8/2.3"
}

test "the ranges are checked after rounding" {
  expect outcome("1.95", "0.95") == "2/1" and outcome("200.049", "50.049") == "200/50"
  expect outcome("1.949", "8") == "refused down" and outcome("200.05", "8") == "refused down"
  expect outcome("80", "0.949") == "refused up" and outcome("80", "50.05") == "refused up"
}

const not_speeds: List<Text> = [
  "", " ", ".", ",", "fast", "-4", "+4", "1e1", "2.4.1", "2,4.1", "2.40.", "2.400x", "1 0", "2. 4",
  "1_0", "0x10", "4 Mbit/s", "٤", "4.é", "NaN", "0", "92233720368547758.07", "99999999999999999999",
]

test "anything else is refused, in its own box" {
  text = each(not_speeds)
  expect outcome(text, "8") == "refused down" and outcome("80", text) == "refused up"
  expect outcome(text, text) == "refused down and up"
}

test "what the boxes show of a line reads back as that line" (plan: Plan) {
  expect read_entry(Typed.of(plan)) == :accepted(plan)
}

test "every thousandth up to 201 goes to the nearest tenth, and a half goes up" {
  mark = each(".", ",")
  for thousandths in 0..=201_000 {
    text = "{thousandths / 1000}{mark}{(thousandths % 1000).zero_pad(3)}"
    tenths = typed_tenths(text) else panic("{text} wasn't read")
    expect -50 <= thousandths - 100 * tenths < 50
  }
}

test "a refusal gives its own box's range" {
  expect refusal_text(:down) == "The download must be a number from 2 to 200 Mbit/s."
  expect refusal_text(:up) == "The upload must be a number from 1 to 50 Mbit/s."
}

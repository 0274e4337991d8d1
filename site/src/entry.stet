// Reads the speeds that are typed for the family's own line.
import unicode
import ./settings { Direction, Plan }
import ./words { tenths_text }

// What's in the two boxes.
pub data Typed { down: Text, up: Text }

pub fn Typed.of(plan: Plan) -> Typed {
  Typed { down: tenths_text(plan.down_tenths), up: tenths_text(plan.up_tenths) }
}

pub type Entry = accepted(Plan) | refused(List<Direction>)

pub fn read_entry(typed: Typed) -> Entry {
  // Once they're rounded, the download must be from 2 to 200, and the upload from 1 to 50.
  spec is_down_allowed = typed_tenths(typed.down) is some(tenths) and 20 <= tenths <= 2000
  spec is_up_allowed = typed_tenths(typed.up) is some(tenths) and 10 <= tenths <= 500
  claim (result is :accepted(_)) == (is_down_allowed and is_up_allowed)
  claim match result {
    :accepted(plan) => typed_tenths(typed.down) == some(plan.tenths(:down))
      and typed_tenths(typed.up) == some(plan.tenths(:up))
    :refused(boxes) => boxes.has(:down) != is_down_allowed and boxes.has(:up) != is_up_allowed
  }

  match (allowed_tenths(typed.down, :down), allowed_tenths(typed.up, :up)) {
    (some(down_tenths), some(up_tenths)) => :accepted(Plan { down_tenths, up_tenths })
    (some(_), none) => :refused([:up])
    (none, some(_)) => :refused([:down])
    (none, none) => :refused([:down, :up])
  }
}

fn allowed_tenths(text: Str, direction: Direction) -> Int? {
  tenths = try typed_tenths(text)
  if direction.least_tenths <= tenths <= direction.most_tenths { tenths } else { none }
}

// To the nearest tenth, halves up. This goes by the digits, since as a float 1.15 is under the
// half.
fn typed_tenths(text: Str) -> Int? {
  number = unicode.trim(text).replace(",", ".")
  (whole, rest) = number.cut('.')
  fraction = rest else ""
  digits = "{whole}{fraction}"
  if digits.is_empty() or not digits.bytes.all(byte => byte.is_digit()) { return none }

  hundredths = try "{digits}00".bytes[..whole.size + 2].parse_digits(10)
  hundredths / 10 + Int(hundredths % 10 >= 5)
}

pub fn refusal_text(direction: Direction) -> Text {
  (least, most) = (tenths_text(direction.least_tenths), tenths_text(direction.most_tenths))
  "The {direction.noun} must be a number from {least} to {most} Mbit/s."
}

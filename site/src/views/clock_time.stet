// A time of day as it's typed, on the 24-hour clock. The browser's own time field goes by the
// device's language instead, and can't be told otherwise.
import ../rules/timeline { hour }

pub type ClockTime = Text where to_minutes(it) is not none

// The minutes since midnight. The colon can be left out, since a phone's number pad has none.
pub fn to_minutes(text: Str) -> Int? {
  claim if result is some(minutes) { 0 <= minutes < 1440 }

  (before, after) = text.trim().cut(':')
  if after is some(rest) and rest.size != 2 { return none }
  digits = before + (after else "")
  if digits.size < 3 or digits.size > 4 { return none }
  number = try digits.parse_digits(10)
  (hours, minutes) = (number / 100, number % 100)
  if hours < 24 and minutes < 60 { hours * hour + minutes } else { none }
}

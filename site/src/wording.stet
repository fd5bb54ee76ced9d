// How times and amounts are written. Times are in UTC unless a city is named.
import zone
import ./rules/timeline { day_length, to_moment }

pub fn date(day: Int) -> Text { zone.format("%-d %b", to_moment(day * day_length)) }

pub fn dates(first: Int, last: Int) -> Text {
  if first == last { date(first) } else { "{date(first)} to {date(last)}" }
}

pub fn weekday_and_date(day: Int) -> Text { zone.format("%a %-d %b", to_moment(day * day_length)) }

pub fn time(minute: Int) -> Text { zone.format("%H:%M", to_moment(minute)) }

pub fn share(part: Int, whole: Int) -> Text {
  if whole == 0 { "–" } else { "{(100.0 * F64(part) / F64(whole)).to_fixed(1)}%" }
}

expect share(2, 3) == "66.7%" and share(0, 0) == "–"
expect dates(0, 0) == "5 Oct" and dates(-1, 90) == "4 Oct to 3 Jan"

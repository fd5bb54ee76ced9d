// How times and amounts are written. Times are in UTC unless a city is named.
import zone
import ./rules/handoffs { Route }
import ./rules/teams { Team }
import ./rules/timeline { day_length, day_of, hour, to_moment }

pub fn date(day: Int) -> Text { zone.format("%-d %b", to_moment(day * day_length)) }

pub fn dates(first: Int, last: Int) -> Text {
  if first == last { date(first) } else { "{date(first)} to {date(last)}" }
}

pub fn weekday_and_date(day: Int) -> Text { zone.format("%a %-d %b", to_moment(day * day_length)) }

pub fn time(minute: Int) -> Text { zone.format("%H:%M", to_moment(minute)) }

pub fn moment(minute: Int) -> Text { "{weekday_and_date(day_of(minute))}, {time(minute)}" }

pub fn weekday(day: Int) -> Text { zone.format("%a", to_moment(day * day_length)) }

pub fn local_time(team: Team, minute: Int) -> Text {
  local = team.calendar.local_time(minute)
  "{weekday(local.day)} {time(local.time)} in {team.city}"
}

// Working time is never put in days, since teams' days differ in length.
pub fn hours(minutes: Int) -> Text {
  (whole, rest) = (minutes / hour, minutes % hour)
  if whole == 0 { "{rest}m" } else if rest == 0 { "{whole}h" } else { "{whole}h {rest}m" }
}

pub fn elapsed(minutes: Int) -> Text {
  if minutes < day_length { return hours(minutes) }
  "{minutes / day_length}d {minutes % day_length / hour}h"
}

pub fn route(taken: Route) -> Text { "{taken.sender.label} to {taken.receiver.label}" }

pub fn share(part: Int, whole: Int) -> Text {
  if whole == 0 { "–" } else { "{(100.0 * F64(part) / F64(whole)).to_fixed(1)}%" }
}

expect share(2, 3) == "66.7%" and share(0, 0) == "–"
expect dates(0, 0) == "5 Oct" and dates(-1, 90) == "4 Oct to 3 Jan"
expect [0, 60, 1501].map(hours) == ["0m", "1h", "25h 1m"] and elapsed(1501) == "1d 1h"
expect local_time(:logistics, 20 * hour) == "Tue 07:00 in Melbourne"

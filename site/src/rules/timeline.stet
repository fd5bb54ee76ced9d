// Time is counted in whole minutes from midnight UTC on Monday 5 October 2026, and days are counted
// from that Monday. Earlier ones are negative.
import time

pub const hour = 60
pub const day_length = 24 * hour

const day_zero = time.Date { year: 2026, month: 10, day: 5 }

// The minutes from `from` up to `to`, which is left out.
pub data Span { from: Int, to: Int } where from <= to

pub fn Span.has(self, minute: Int) -> Bool { @from <= minute < @to }

pub fn Span.length(self) -> Int { @to - @from }

// The whole days from `first` to `last`, with both included.
pub fn days(first: Int, last: Int) -> Span {
  Span { from: first * day_length, to: (last + 1) * day_length }
}

pub fn day_of(minute: Int) -> Int { minute.floor_div(day_length) }

pub fn time_of_day(minute: Int) -> Int { minute.floor_mod(day_length) }

// Monday is 0, and Sunday is 6.
pub fn weekday_of(day: Int) -> Int { day.floor_mod(7) }

// The number of the day that has this date.
pub fn date(year: Int, month: Int, day: Int) -> Int {
  found = time.Date.of(year, month, day) else panic("there is no such date")
  found.day_number() - day_zero.day_number()
}

pub fn to_moment(minute: Int) -> Moment { day_zero.start_of_day() + 1m * minute }

expect date(2026, 10, 5) == 0 and date(2027, 1, 3) == 90
expect weekday_of(date(2026, 12, 25)) == 4 and weekday_of(-1) == 6
expect day_of(-1) == -1 and time_of_day(-1) == 1439

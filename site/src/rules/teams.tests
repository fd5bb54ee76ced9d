import ./calendar { Duty }
import ./timeline { utc }

fn duty(team: Team, at: Str) -> Duty { team.calendar.duty_at(utc(at)) }

test "a shift includes its opening minute, and leaves out its closing one" {
  expect duty(:engineering, "2026-10-05 04:29") == :off_hours
  expect duty(:engineering, "2026-10-05 04:30") == :working
  expect duty(:engineering, "2026-10-05 13:29") == :working
  expect duty(:engineering, "2026-10-05 13:30") == :off_hours
}

test "hours follow the wall clock when summer time ends" {
  expect duty(:front_desk, "2026-10-23 07:00") == :working
  expect duty(:front_desk, "2026-10-27 07:00") == :off_hours
  expect duty(:billing, "2026-10-30 14:00") == :working
  expect duty(:billing, "2026-11-02 14:00") == :off_hours
  expect duty(:billing, "2026-11-02 22:59") == :working
}

test "Melbourne's week runs from its own Tuesday to its own Saturday" {
  expect duty(:logistics, "2026-10-05 01:00") == :off_hours
  expect duty(:logistics, "2026-10-05 20:00") == :working
  expect duty(:logistics, "2026-10-10 03:59") == :working
  expect duty(:logistics, "2026-10-10 20:00") == :off_hours
}

test "a holiday is one team's local day" {
  expect duty(:billing, "2026-11-26 05:59") == :off_hours
  expect duty(:billing, "2026-11-26 06:00") == :holiday
  expect duty(:billing, "2026-11-26 16:00") == :holiday
  expect duty(:front_desk, "2026-11-26 16:00") == :working
}

// Each run of daily shifts, as its first start in UTC and its number of days. These and the totals
// below were worked out from the IANA time zones with Python's zoneinfo, and not from this code.
fn shifts(team: Team) -> List<(Text, Int)> {
  match team {
    :front_desk => [
      ("2026-09-21 07:00", 5), ("2026-09-28 07:00", 5), ("2026-10-05 07:00", 5),
      ("2026-10-12 07:00", 5), ("2026-10-19 07:00", 5), ("2026-10-27 08:00", 4),
      ("2026-11-02 08:00", 5), ("2026-11-09 08:00", 5), ("2026-11-16 08:00", 5),
      ("2026-11-23 08:00", 5), ("2026-11-30 08:00", 5), ("2026-12-07 08:00", 5),
      ("2026-12-14 08:00", 5), ("2026-12-21 08:00", 4), ("2026-12-29 08:00", 3),
    ]
    :billing => [
      ("2026-09-21 14:00", 5), ("2026-09-28 14:00", 5), ("2026-10-05 14:00", 5),
      ("2026-10-12 14:00", 5), ("2026-10-19 14:00", 5), ("2026-10-26 14:00", 5),
      ("2026-11-02 15:00", 5), ("2026-11-09 15:00", 5), ("2026-11-16 15:00", 5),
      ("2026-11-23 15:00", 3), ("2026-11-30 15:00", 5), ("2026-12-07 15:00", 5),
      ("2026-12-14 15:00", 5), ("2026-12-21 15:00", 4), ("2026-12-28 15:00", 4),
    ]
    :engineering => [
      ("2026-09-21 04:30", 5), ("2026-09-28 04:30", 5), ("2026-10-05 04:30", 5),
      ("2026-10-12 04:30", 5), ("2026-10-19 04:30", 1), ("2026-10-21 04:30", 3),
      ("2026-10-26 04:30", 5), ("2026-11-02 04:30", 5), ("2026-11-11 04:30", 3),
      ("2026-11-16 04:30", 5), ("2026-11-23 04:30", 5), ("2026-11-30 04:30", 5),
      ("2026-12-07 04:30", 5), ("2026-12-14 04:30", 5), ("2026-12-21 04:30", 4),
      ("2026-12-28 04:30", 5),
    ]
    :logistics => [
      ("2026-09-21 21:00", 5), ("2026-09-28 21:00", 5), ("2026-10-05 20:00", 5),
      ("2026-10-12 20:00", 5), ("2026-10-19 20:00", 5), ("2026-10-26 20:00", 5),
      ("2026-11-03 20:00", 4), ("2026-11-09 20:00", 5), ("2026-11-16 20:00", 5),
      ("2026-11-23 20:00", 5), ("2026-11-30 20:00", 5), ("2026-12-07 20:00", 5),
      ("2026-12-14 20:00", 5), ("2026-12-21 20:00", 3), ("2026-12-28 20:00", 3),
      ("2027-01-01 20:00", 1),
    ]
  }
}

table shift_hours(team: Team) -> Int {
  :front_desk            => 10
  :engineering           => 9
  :billing or :logistics => 8
}

// The local midnight that begins each holiday, in UTC.
fn holiday_starts(team: Team) -> List<Text> {
  match team {
    :front_desk => ["2026-10-26 00:00", "2026-12-25 00:00", "2026-12-28 00:00", "2027-01-01 00:00"]
    :billing => ["2026-11-26 06:00", "2026-11-27 06:00", "2026-12-25 06:00", "2027-01-01 06:00"]
    :engineering => ["2026-10-19 18:30", "2026-11-08 18:30", "2026-11-09 18:30", "2026-12-24 18:30"]
    :logistics => ["2026-11-02 13:00", "2026-12-24 13:00", "2026-12-25 13:00", "2026-12-31 13:00"]
  }
}

// The first tickets arrive two weeks before the quarter.
pub const roster_start = utc("2026-09-21 00:00")

// A team's duty in each minute from then to the quarter's end, by those lists alone.
pub fn roster(team: Team) -> List<Duty> {
  var duties = List.filled(utc("2027-01-04 00:00") - roster_start, Duty.off_hours)
  for (first, day_count) in shifts(team) {
    for day in 0..day_count {
      opens = utc(first) - roster_start + day * 1440
      duties[opens..opens + 60 * shift_hours(team)].fill(:working)
    }
  }

  for start in holiday_starts(team) {
    midnight = utc(start) - roster_start
    duties[midnight..midnight + 1440].fill(:holiday)
  }

  duties
}

test "each team's calendar agrees with its roster in every minute" {
  for team in Team.all {
    for i, expected in roster(team) { expect team.calendar.duty_at(roster_start + i) == expected }
  }
}

fn minutes_worked_in_quarter(team: Team) -> Int {
  var worked = 0
  for minute in utc("2026-10-05 00:00")..utc("2027-01-04 00:00") {
    if team.calendar.duty_at(minute) == :working { worked += 1 }
  }

  worked
}

// Each team has thirteen weeks of five days, less four holidays, which is 61 shifts.
test minutes_worked_in_quarter {
  :front_desk  => 36_600
  :billing     => 29_280
  :engineering => 32_940
  :logistics   => 29_280
}

import ./calendar { Duty }
import ./timeline { utc }

fn duty(team: Team, at: Str) -> Duty { team.calendar.duty_at(utc(at)) }

test "a shift includes its opening minute, and leaves out its closing one" {
  expect duty(:engineering, "2026-10-05 04:29") == :off_hours
  expect duty(:engineering, "2026-10-05 04:30") == :working
  expect duty(:engineering, "2026-10-05 13:29") == :working
  expect duty(:engineering, "2026-10-05 13:30") == :off_hours
}

test "hours follow the wall clock when summer time ends" {
  expect duty(:front_desk, "2026-10-23 07:00") == :working
  expect duty(:front_desk, "2026-10-27 07:00") == :off_hours
  expect duty(:billing, "2026-10-30 14:00") == :working
  expect duty(:billing, "2026-11-02 14:00") == :off_hours
  expect duty(:billing, "2026-11-02 22:59") == :working
}

test "Melbourne's week runs from its own Tuesday to its own Saturday" {
  expect duty(:logistics, "2026-10-05 01:00") == :off_hours
  expect duty(:logistics, "2026-10-05 20:00") == :working
  expect duty(:logistics, "2026-10-10 03:59") == :working
  expect duty(:logistics, "2026-10-10 20:00") == :off_hours
}

test "a holiday is one team's local day" {
  expect duty(:billing, "2026-11-26 05:59") == :off_hours
  expect duty(:billing, "2026-11-26 06:00") == :holiday
  expect duty(:billing, "2026-11-26 16:00") == :holiday
  expect duty(:front_desk, "2026-11-26 16:00") == :working
}

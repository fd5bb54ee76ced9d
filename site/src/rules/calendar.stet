// When a team is at work: its hours, weekdays and holidays, all in its own time zone.
import ./timeline { day_length, day_of, hour, time_of_day, weekday_of }

// How many minutes a time zone is ahead of UTC.
pub type Offset = Int where -12 * hour <= it <= 14 * hour

// The start or end of summer time.
pub data ClockChange { at: Int, offset: Offset }

pub data Holiday { day: Int, name: Text }

// `opens` and `closes` are minutes after local midnight, and a holiday is a whole local day.
pub data Calendar {
  utc_offset: Offset,
  clock_change: ClockChange? = none,
  first_weekday: Int = 0,
  last_weekday: Int = 4,
  opens: Int,
  closes: Int,
  holidays: List<Holiday> = [],
} where 0 <= opens < closes <= day_length

pub type Duty = working | off_hours | holiday

// What the clock on a team's wall shows: the day, and the minutes since midnight.
pub data LocalTime { day: Int, time: Int }

pub fn Calendar.local_time(self, minute: Int) -> LocalTime {
  spec ahead = result.day * day_length + result.time - minute
  claim 0 <= result.time < day_length
  claim if @clock_change is some(change) and change.at <= minute {
    ahead == change.offset
  } else {
    ahead == @utc_offset
  }

  offset = match @clock_change {
    some(change) if minute >= change.at => change.offset
    else => @utc_offset
  }

  shifted = time_of_day(minute) + offset
  LocalTime { day: day_of(minute) + day_of(shifted), time: time_of_day(shifted) }
}

pub fn Calendar.is_workday(self, weekday: Int) -> Bool {
  @first_weekday <= weekday <= @last_weekday
}

pub fn Calendar.holiday_at(self, minute: Int) -> Holiday? {
  day = @local_time(minute).day
  @holidays.first_where(holiday => holiday.day == day)
}

pub fn Calendar.duty_at(self, minute: Int) -> Duty {
  spec wall = @local_time(minute)
  spec is_in_hours = @opens <= wall.time < @closes
  spec is_in_week = @first_weekday <= weekday_of(wall.day) <= @last_weekday
  spec is_holiday = any holiday in @holidays { holiday.day == wall.day }
  claim (result == :working) == (is_in_hours and is_in_week and not is_holiday)
  claim (result == :holiday) == is_holiday

  local = @local_time(minute)
  if @holidays.any(holiday => holiday.day == local.day) { return :holiday }
  if not @is_workday(weekday_of(local.day)) { return :off_hours }
  if @opens <= local.time < @closes { :working } else { :off_hours }
}

// The next minute at which the duty may differ, so that a clock can skip there in one step.
pub fn Calendar.next_change(self, minute: Int) -> Int {
  claim result > minute
  claim every later in minute..result { @duty_at(later) == @duty_at(minute) }

  now = @local_time(minute).time
  boundary = if now < @opens { @opens } else if now < @closes { @closes } else { day_length }
  next = minute + (boundary - now)
  if @clock_change is some(change) and minute < change.at { min(next, change.at) } else { next }
}

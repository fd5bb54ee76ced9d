// When a team is at work: its hours, weekdays and holidays, all in its own time zone.
import ./timeline { day_length, day_of, time_of_day, weekday_of }

// At the minute `at`, local clocks move to `offset` minutes ahead of UTC.
pub data ClockChange { at: Int, offset: Int }

pub data Holiday { day: Int, name: Text }

// `opens` and `closes` are minutes after local midnight, and a holiday is a whole local day.
pub data Calendar {
  utc_offset: Int,
  clock_change: ClockChange? = none,
  first_weekday: Int = 0,
  last_weekday: Int = 4,
  opens: Int,
  closes: Int,
  holidays: List<Holiday> = [],
} where 0 <= opens < closes <= day_length

pub type Duty = working | off_hours | holiday

// What the clock on the team's wall shows, counted as the timeline's minutes are.
pub fn Calendar.local_time(self, minute: Int) -> Int {
  if @clock_change is some(change) and minute >= change.at { return minute + change.offset }
  minute + @utc_offset
}

pub fn Calendar.duty_at(self, minute: Int) -> Duty {
  spec wall = @local_time(minute)
  claim (result == :working)
    == (@opens <= time_of_day(wall) < @closes
      and @first_weekday <= weekday_of(day_of(wall)) <= @last_weekday
      and every holiday in @holidays { holiday.day != day_of(wall) })

  local = @local_time(minute)
  day = day_of(local)
  if @holidays.any(holiday => holiday.day == day) { return :holiday }
  is_workday = @first_weekday <= weekday_of(day) <= @last_weekday
  if is_workday and @opens <= time_of_day(local) < @closes { :working } else { :off_hours }
}

// The next minute at which the duty may differ, so that a clock can skip there in one step.
pub fn Calendar.next_change(self, minute: Int) -> Int {
  claim result > minute
  claim every later in minute..result { @duty_at(later) == @duty_at(minute) }

  now = time_of_day(@local_time(minute))
  boundary = if now < @opens { @opens } else if now < @closes { @closes } else { day_length }
  next = minute + (boundary - now)
  if @clock_change is some(change) and minute < change.at { min(next, change.at) } else { next }
}

// The minute at which the queue is rebuilt. It's always within the period.
import ./dashboard
import ./drags
import ./rules/timeline { day_length, day_of, time_of_day }

// A replay takes about twenty seconds, however long the period is.
const replay_frames = 400
const frame_time = 50ms

// All that a drag of the moment changes.
pub data Position { chosen: Int?, is_playing: Bool }

var chosen: Int? = none
pub var is_playing = false

pub live last_minute = dashboard.period.to - 1
pub live minute = if @chosen is some(at) and dashboard.period.has(at) { at } else { @last_minute }
pub live day = day_of(@minute)
pub live position = Position { chosen: @chosen, is_playing: @is_playing }

fn move_to(at: Int) { @chosen = at.clamp(dashboard.period.from, @last_minute) }

pub fn choose(at: Int) {
  pause()
  move_to(at)
}

pub fn choose_day(next: Int) { choose(next * day_length + time_of_day(@minute)) }

// `minutes` counts from the current day's midnight, and may reach into the day before or after.
pub fn choose_time(minutes: Int) { choose(@day * day_length + minutes) }

pub fn play() {
  if @minute == @last_minute { move_to(dashboard.period.from) }
  @is_playing = true
}

pub fn pause() { @is_playing = false }

pub fn put_back(before: Position) {
  @chosen = before.chosen
  @is_playing = before.is_playing
}

// The replay waits while a ticket is being read, or the period may yet be put back.
task replay {
  run while @is_playing and dashboard.opened is none and not drags.is_period_unsettled

  while @minute < @last_minute {
    await sleep(frame_time)
    move_to(@minute + dashboard.period.length().ceil_div(replay_frames))
  }

  pause()
}

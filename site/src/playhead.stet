// The minute at which the queue is rebuilt. It's always within the period.
import ./dashboard

// A replay takes about twenty seconds, however long the period is.
const replay_frames = 400
const frame_time = 50ms

var chosen: Int? = none
pub var is_playing = false

pub live last_minute = dashboard.period.to - 1
pub live minute = if @chosen is some(at) and dashboard.period.has(at) { at } else { @last_minute }

fn move_to(at: Int) { @chosen = at.clamp(dashboard.period.from, @last_minute) }

pub fn choose(at: Int) {
  pause()
  move_to(at)
}

pub fn play() {
  if @minute == @last_minute { move_to(dashboard.period.from) }
  @is_playing = true
}

pub fn pause() { @is_playing = false }

// The replay waits while a ticket is being read.
task replay {
  run while @is_playing and dashboard.opened is none

  while @minute < @last_minute {
    await sleep(frame_time)
    move_to(@minute + dashboard.period.length().ceil_div(replay_frames))
  }

  pause()
}

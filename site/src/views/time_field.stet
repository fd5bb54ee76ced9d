// The field that shows the queue's time of day, and takes a new one.
import browser
import ../playhead
import ../rules/timeline { time_of_day }
import ../wording
import ./clock_time { ClockTime }

// The field shows the queue's time until something is typed, and only the field holds that text.
// It's chosen by Enter or by leaving the field, and an arrow steps from it.
pub view TimeField() {
  var field: HTMLInputElement? = none
  live queue_time: ClockTime = wording.time(playhead.minute)

  fn choose(typed: Str) {
    if clock_time.to_minutes(typed) is some(minutes) { playhead.choose_time(minutes) }
  }

  fn step(minutes: Int) {
    input = @field else panic("only the field has these keys")
    from = clock_time.to_minutes(input.value) else time_of_day(playhead.minute)
    playhead.choose_time(from + minutes)

    // A step can end where the queue already was, and then nothing would redraw the field.
    input.value = @queue_time
  }

  <input
    inputmode="numeric"
    autocomplete="off"
    placeholder="HH:MM"
    aria-label="Time in UTC"
    value={@queue_time}
    on.mount={@field = element}
    on.focus={playhead.pause()}
    on.keydown.up={step(1)}
    on.keydown.down={step(-1)}
    on.change={choose(value)}
    // After an arrow, the browser reports no change if the time from before it is typed again.
    on.keydown.enter={if value != @queue_time { choose(value) }}
    on.blur={if value != @queue_time { choose(value) }}
  />
}

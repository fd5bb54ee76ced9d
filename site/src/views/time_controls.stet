// The ways to choose the moment at which the queue is shown.
import browser
import icons { Icon }
import ../dashboard
import ../playhead
import ../rules/timeline { day_length, day_of, hour, time_of_day }
import ../wording
import ./clock_time { ClockTime }
import ./drag_area { DragArea }
import ./scale

pub view TimeControls() {
  var time_field: HTMLInputElement? = none
  live day = day_of(playhead.minute)
  live typed_time: ClockTime = wording.time(playhead.minute)

  fn choose_time(text: ClockTime) {
    minutes = clock_time.to_minutes(text) else panic("the field only gives a time that reads")
    playhead.choose(@day * day_length + minutes)
  }

  fn step_time(step: Int) {
    field = @time_field else panic("only the field has these keys")
    minutes = clock_time.to_minutes(field.value) else time_of_day(playhead.minute)
    playhead.choose(@day * day_length + minutes + step)

    // A step can end where the queue already was, and then nothing would redraw the field.
    field.value = @typed_time
  }

  // After an arrow, the browser reports no change if the time from before it is typed again.
  fn choose_if_retyped(text: Str) {
    if text != @typed_time and ClockTime.of(text) is some(time) { choose_time(time) }
  }

  <div class="time-controls">
    <button
      class="small icon"
      aria-label="An hour earlier"
      data-tip="An hour earlier"
      disabled={playhead.minute == dashboard.period.from}
      on.click={playhead.choose(playhead.minute - hour)}
    >
      <Icon name={icons.chevron_left}/>
    </button>
    <select
      aria-label="Day"
      value={@day}
      on.focus={playhead.pause()}
      on.change={playhead.choose(value * day_length + time_of_day(playhead.minute))}
    >
      for choice in dashboard.days.low..=dashboard.days.high {
        <option value="{choice}">{wording.weekday_and_date(choice)}</option>
      }
    </select>
    <input
      inputmode="numeric"
      autocomplete="off"
      placeholder="HH:MM"
      aria-label="Time in UTC"
      value={@typed_time}
      on.mount={@time_field = element}
      on.focus={playhead.pause()}
      on.change={choose_time(value)}
      on.blur={choose_if_retyped(value)}
      on.keydown.enter={choose_if_retyped(value)}
      on.keydown.up={step_time(1)}
      on.keydown.down={step_time(-1)}
    />
    <button
      class="small icon"
      aria-label="An hour later"
      data-tip="An hour later"
      disabled={playhead.minute == playhead.last_minute}
      on.click={playhead.choose(playhead.minute + hour)}
    >
      <Icon name={icons.chevron_right}/>
    </button>
    <button
      class="small primary"
      on.click={if playhead.is_playing { playhead.pause() } else { playhead.play() }}
    >
      if playhead.is_playing {
        <Icon name={icons.pause}/>"Pause"
      } else {
        <Icon name={icons.play}/>"Replay"
      }
    </button>
  </div>
}

// This lies over a chart of the period, and marks the moment with a line that can be dragged.
pub view Scrubber() {
  fn follow(event: PointerEvent) {
    length = dashboard.period.length()
    offset = (event.x / event.width * F64(length)).to_int_clamped(0, length)
    playhead.choose(dashboard.period.from + offset)
  }

  place = scale.place(playhead.minute, dashboard.period)

  <DragArea
    class="scrubber"
    aria-hidden="true"
    on.begin={playhead.begin_scrubbing()}
    on.follow={follow(value)}
    on.finish={playhead.finish_scrubbing()}
    on.abandon={playhead.abandon_scrubbing()}
  >
    <div class="playhead" class.on-right={place > 50.0} style.left="{place}%">
      <span><Icon name={icons.move_horizontal}/>{wording.moment(playhead.minute)}</span>
    </div>
  </DragArea>
}

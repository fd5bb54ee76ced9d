// The controls in the queue's heading, which choose the moment at which it's shown.
import icons { Icon }
import ../dashboard
import ../playhead
import ../rules/timeline { hour }
import ../wording
import ./time_field { TimeField }

pub view TimeControls() {
  <div class="time-controls">
    <button
      class="small icon"
      aria-label="An hour earlier"
      data-tip="An hour earlier"
      disabled={playhead.minute == dashboard.period.from}
      on.click={playhead.choose(playhead.minute - hour)}
    >
      <Icon name={icons.chevron_left}/>
    </button>
    <select
      aria-label="Day"
      value={playhead.day}
      on.focus={playhead.pause()}
      on.change={playhead.choose_day(value)}
    >
      for choice in dashboard.days.low..=dashboard.days.high {
        <option value="{choice}">{wording.weekday_and_date(choice)}</option>
      }
    </select>
    <TimeField/>
    <button
      class="small icon"
      aria-label="An hour later"
      data-tip="An hour later"
      disabled={playhead.minute == playhead.last_minute}
      on.click={playhead.choose(playhead.minute + hour)}
    >
      <Icon name={icons.chevron_right}/>
    </button>
    <button
      class="small primary"
      on.click={if playhead.is_playing { playhead.pause() } else { playhead.play() }}
    >
      if playhead.is_playing {
        <Icon name={icons.pause}/>"Pause"
      } else {
        <Icon name={icons.play}/>"Replay"
      }
    </button>
  </div>
}

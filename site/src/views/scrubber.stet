// This lies over a chart of the period, and marks the moment with a line that can be dragged.
import icons { Icon }
import ../dashboard
import ../playhead
import ../wording
import ./drag_area { DragArea }
import ./scale

pub view Scrubber() {
  fn follow(event: PointerEvent) {
    length = dashboard.period.length()
    offset = (event.x / event.width * F64(length)).to_int_clamped(0, length)
    playhead.choose(dashboard.period.from + offset)
  }

  place = scale.place(playhead.minute, dashboard.period)

  <DragArea choice={:moment} class="scrubber" aria-hidden="true" on.follow={follow(value)}>
    <div class="playhead" class.on-right={place > 50.0} style.left="{place}%">
      <span><Icon name={icons.move_horizontal}/>{wording.moment(playhead.minute)}</span>
    </div>
  </DragArea>
}

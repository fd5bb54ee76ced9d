// The slider under the arrivals, whose thumbs are the period's first and last days.
import browser
import ../dashboard { DaysThumbs }
import ../drags
import ../wording

pub view DaysSlider() {
  var group: HTMLElement? = none
  var fingers = Set<Int>()

  // A thumb jumps to a finger as it lands, and that may turn into a scroll. Nothing abandons a
  // mouse's drag here, so the days that it chooses are settled at once.
  fn press(event: PointerEvent) {
    if (event.touch or event.pen) and @fingers.add(event.id) { drags.begin(:period) }
  }

  // The slider has no parameter for how its values are spoken, so that's set on its thumbs.
  task speak_dates {
    run while @group is not none
    restart on dashboard.days

    for i, day in [dashboard.days.low, dashboard.days.high] {
      thumb = @group?.query_selector_all("input").get(i) else panic("the slider has two thumbs")
      thumb.set_attribute("aria-valuetext", wording.weekday_and_date(day))
    }
  }

  <DaysThumbs
    class="days-slider"
    aria-label="Period"
    on.mount={@group = element}
    on.pointerdown={press(event)}
    on.pointerup={if @fingers.swap_remove(event.id) { drags.finish(:period) }}
    on.pointercancel={if @fingers.swap_remove(event.id) { drags.abandon(:period) }}
    // With no handler for this, a swipe at 45 degrees would both scroll and go on dragging a thumb.
    on.touchstart={}
  />
}

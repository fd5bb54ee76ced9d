// What the person has chosen to look at, and the tickets that fall within it.
import browser
import widgets/range_slider { Range }
import ./invented/quarter { Incident }
import ./records
import ./rules/lateness
import ./rules/promises { Case, Hours, Targets }
import ./rules/teams { Team }
import ./rules/ticket { Priority, Topic }
import ./rules/timeline
import ./wording

pub const whole_quarter = Range { low: 0, high: quarter.last_day }

var all_tickets = records.load()

// The first and last day of the period. The page opens on one that has something to see.
pub var days = days_of(:sale)
var days_before_brushing: Range? = none
var brushing_pointers = 0
pub var topic: Topic? = none
pub var targets = Targets {}
var opened_id: Int? = none

// This narrows only the backlog and the queue, so `cases` doesn't follow it.
pub var team: Team? = none

// The panels follow a drag across the arrivals, or a finger on the slider, but either may yet be
// abandoned. So whatever couldn't be undone waits for the settled days.
pub live is_brushing = @days_before_brushing is not none
pub live settled_days = @days_before_brushing else @days

pub live period = timeline.days(@days.low, @days.high)
live all_cases = @all_tickets.map(ticket => Case(ticket, @targets, quarter.end))
pub live cases = if @topic is some(topic) { cases_about(topic) } else { @all_cases }
pub live tickets = @cases.map(case => case.ticket)
pub live late = lateness.late_tickets(@cases, @period)
pub live opened = @all_cases.first_where(case => case.ticket.id == @opened_id)

pub fn cases_about(wanted: Topic) -> List<Case> {
  @all_cases.filter(case => case.ticket.request.topic == wanted)
}

pub fn choose_topic(chosen: Topic?) { @topic = chosen }

pub fn choose_team(chosen: Team?) { @team = chosen }

pub fn days_of(incident: Incident) -> Range { Range { low: incident.first, high: incident.last } }

pub fn choose_days(chosen: Range) { @days = chosen }

pub fn begin_brushing() {
  @days_before_brushing = @settled_days
  @brushing_pointers += 1
}

// The days are only settled once the last finger has lifted.
pub fn finish_brushing() {
  @brushing_pointers -= 1
  if @brushing_pointers == 0 { @days_before_brushing = none }
}

pub fn abandon_brushing() {
  @days = @settled_days
  finish_brushing()
}

pub fn choose_target(priority: Priority, hours: Hours) { @targets.set(priority, hours) }

pub fn open_ticket(id: Int) { @opened_id = id }

pub fn close_ticket() { @opened_id = none }

// This view is here because only a var's own file can tie a control to it.
pub view DaysSlider() {
  var group: HTMLElement? = none
  var fingers = Set<Int>()

  // A thumb jumps to a finger as it lands, before the browser knows whether that's a scroll.
  fn press(event: PointerEvent) {
    if (event.touch or event.pen) and @fingers.add(event.id) { begin_brushing() }
  }

  // The slider has no parameter for how its values are spoken, so that's set on its thumbs.
  task speak_dates {
    run while @group is not none
    restart on @days

    for i, day in [@days.low, @days.high] {
      thumb = @group?.query_selector_all("input").get(i) else panic("the slider has two thumbs")
      thumb.set_attribute("aria-valuetext", wording.weekday_and_date(day))
    }
  }

  <range_slider.Slider
    class="days-slider"
    aria-label="Period"
    low_label="First day"
    high_label="Last day"
    max={quarter.last_day}
    value={edit @days}
    on.mount={@group = element}
    on.pointerdown={press(event)}
    on.pointerup={if @fingers.swap_remove(event.id) { finish_brushing() }}
    on.pointercancel={if @fingers.swap_remove(event.id) { abandon_brushing() }}
    // With no handler for this, a swipe at 45 degrees would both scroll and go on dragging a thumb.
    on.touchstart={}
  />
}

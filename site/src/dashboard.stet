// What the person has chosen to look at, and the tickets that fall within it.
import widgets/range_slider { Range }
import ./invented/quarter { Incident }
import ./records
import ./rules/late_list
import ./rules/promises { Case, Hours, Targets }
import ./rules/teams { Team }
import ./rules/ticket { Priority, Topic }
import ./rules/timeline

pub const whole_quarter = Range { low: 0, high: quarter.last_day }

var all_tickets = records.load()

// The first and last day of the period. The page opens on one that has something to see.
pub var days = days_of(:sale)
pub var topic: Topic? = none
pub var targets = Targets {}
var opened_id: Int? = none

// This narrows only the backlog and the queue, so `cases` doesn't follow it.
pub var team: Team? = none

pub live period = timeline.days(@days.low, @days.high)
live all_cases = @all_tickets.map(ticket => Case(ticket, @targets, quarter.end))
pub live cases = if @topic is some(topic) { cases_about(topic) } else { @all_cases }
pub live tickets = @cases.map(case => case.ticket)
pub live late = late_list.late_tickets(@cases, @period)
pub live opened = @all_cases.first_where(case => case.ticket.id == @opened_id)

pub fn cases_about(wanted: Topic) -> List<Case> {
  @all_cases.filter(case => case.ticket.request.topic == wanted)
}

pub fn choose_topic(chosen: Topic?) { @topic = chosen }

pub fn choose_team(chosen: Team?) { @team = chosen }

pub fn days_of(incident: Incident) -> Range { Range { low: incident.first, high: incident.last } }

pub fn choose_days(chosen: Range) { @days = chosen }

pub fn choose_target(priority: Priority, hours: Hours) { @targets.set(priority, hours) }

pub fn open_ticket(id: Int) { @opened_id = id }

pub fn close_ticket() { @opened_id = none }

// Only a var's own file can tie a control to it. views/days_slider.stet does all the rest.
pub view DaysThumbs(...div) {
  <range_slider.Slider
    low_label="First day"
    high_label="Last day"
    max={quarter.last_day}
    value={edit @days}
    ...
  />
}

// What the person has chosen to look at, and the tickets that fall within it.
import widgets/range_slider { Range }
import ./invented/quarter { Incident }
import ./records
import ./rules/promises { Case, Targets }
import ./rules/timeline

pub const whole_quarter = Range { low: 0, high: quarter.last_day }

pub var tickets = records.load()

// The first and last day of the period. The page opens on one that has something to see.
pub var days = days_of(:sale)

pub live period = timeline.days(@days.low, @days.high)
pub live cases = @tickets.map(ticket => Case(ticket, Targets {}, quarter.end))

pub fn days_of(incident: Incident) -> Range { Range { low: incident.first, high: incident.last } }

pub fn choose_days(chosen: Range) { @days = chosen }

// This view is here because only a var's own file can tie a control to it.
pub view DaysSlider() {
  <range_slider.Slider
    class="days-slider"
    aria-label="Period"
    low_label="First day"
    high_label="Last day"
    max={quarter.last_day}
    value={edit @days}
  />
}

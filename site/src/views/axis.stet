// The axes of time, and which of their labels are kept. Each axis has a main tick. As it narrows,
// axis.css keeps every second tick from that one, then every fourth, and then only that one.
import ../rules/timeline { Span, day_length, day_of, hour, time_of_day }
import ../wording
import ./scale { percent, place }

const most_ticks = 8

// These are in rem, and axis.tests checks them against the page. The narrowest axis is a strip's in
// a window of 320 px, and the widest is a chart's.
const label_width = 4.75
const narrowest_axis = 8.25
const widest_axis = 57.0

// A date that's at most this far along, in percent, fits even the narrowest axis.
const last_place_for_main_date = 40.0

// From here on, even the widest axis has less than a label's width left, so there are no ticks.
const end_of_ticks = 94.0

expect narrowest_axis * (100.0 - last_place_for_main_date) / 100.0 >= label_width
expect widest_axis * (100.0 - end_of_ticks) / 100.0 < label_width

// `steps` is how many ticks this is from the main one, and `place` is in percent.
data Tick { steps: Int, place: F64, label: Text }

// An axis with round times or dates, for a span of any length.
pub view TimeAxis(span: Span) {
  <Axis ticks={time_ticks(span)}/>
}

// An axis with each Monday from day 0. It can have more ticks, since their labels are short.
pub view WeekAxis(day_count: Int) {
  <Axis ticks={week_ticks(day_count)}/>
}

// A tick's mark is its label's own edge, so one never shows without the other.
view Axis(ticks: List<Tick>) {
  <div class="axis" aria-hidden="true">
    for tick in ticks if tick.place < end_of_ticks key tick.steps {
      <span
        class.second={tick.steps % 2 == 0}
        class.fourth={tick.steps % 4 == 0}
        class.main={tick.steps == 0}
        style.left="{tick.place}%"
      >
        <small>{tick.label}</small>
      </span>
    }
  </div>
}

fn week_ticks(day_count: Int) -> List<Tick> {
  List.filled_by(day_count.ceil_div(7), week => {
    Tick { steps: week, place: percent(7 * week, day_count), label: wording.date(7 * week) }
  })
}

fn time_ticks(span: Span) -> List<Tick> {
  main = main_time(span) else return []
  round_times(span).map(minute => Tick {
    steps: (minute - main) / tick_step(span),
    place: place(minute, span),
    label: label_for(minute),
  })
}

fn label_for(minute: Int) -> Text {
  if time_of_day(minute) == 0 { return wording.weekday_and_date(day_of(minute)) }
  wording.time(minute)
}

fn tick_step(span: Span) -> Int {
  steps = [10, 30, hour, 3 * hour, 6 * hour, 12 * hour, day_length, 2 * day_length, 7 * day_length]
  steps.first_where(it => span.length() <= most_ticks * it) else (14 * day_length)
}

fn round_times(span: Span) -> List<Int> {
  step = tick_step(span)
  first = span.from.ceil_div(step)
  List.filled_by(span.to.ceil_div(step) - first, i => (first + i) * step)
}

expect round_times(Span { from: -70, to: 60 }) == [-60, -30, 0, 30]

// The main tick is a date if there's one far enough left to fit, and otherwise the first of the
// rounder times.
fn main_time(span: Span) -> Int? {
  rounder = round_times(span).filter(it => it % (2 * tick_step(span)) == 0)
  dates = rounder.filter(it => time_of_day(it) == 0 and place(it, span) <= last_place_for_main_date)
  dates.first() else rounder.first() else round_times(span).first()
}

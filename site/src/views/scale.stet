// Charts place their marks by percentages, so that they fit any width and their text doesn't
// stretch.
import ../rules/timeline { Span, day_length, day_of, hour, time_of_day }
import ../wording

pub fn percent(part: Int, whole: Int) -> F64 {
  if whole == 0 { 0.0 } else { (10_000.0 * F64(part) / F64(whole)).round() / 100.0 }
}

pub fn place(minute: Int, span: Span) -> F64 { percent(minute - span.from, span.length()) }

fn tick_step(span: Span) -> Int {
  steps = [10, 30, hour, 3 * hour, 6 * hour, 12 * hour, day_length, 2 * day_length, 7 * day_length]
  steps.first_where(it => span.length() <= 8 * it) else (14 * day_length)
}

// At most eight round times within the span.
fn ticks(span: Span) -> List<Int> {
  step = tick_step(span)
  first = span.from.ceil_div(step)
  List.filled_by(span.to.ceil_div(step) - first, i => (first + i) * step)
}

expect ticks(Span { from: -70, to: 60 }) == [-60, -30, 0, 30]

// A round number for the top of an axis, whose half is a whole number too.
pub fn axis_top(largest: Int) -> Int {
  step = if largest <= 10 { 2 } else if largest <= 100 { 10 } else { 20 }
  max(1, largest.ceil_div(step)) * step
}

expect [0, 3, 10, 11, 101].map(axis_top) == [2, 4, 10, 20, 120]

pub view Gridlines(top: Int) {
  for level in [0, top / 2, top] {
    <div class="gridline" style.bottom="{percent(level, top)}%"><span>"{level}"</span></div>
  }
}

// The tick that even the narrowest axis keeps. It's a date if there's one far enough left to fit,
// and otherwise the first of the rounder times.
fn main_tick(span: Span) -> Int? {
  rounder = ticks(span).filter(tick => tick % (2 * tick_step(span)) == 0)
  date = rounder.first_where(tick => time_of_day(tick) == 0 and place(tick, span) <= 40.0)
  date else rounder.first() else ticks(span).first()
}

pub view TimeAxis(span: Span) {
  <div class="axis" aria-hidden="true">
    if main_tick(span) is some(main) {
      for tick in ticks(span) if place(tick, span) < 94.0 {
        <Tick steps={(tick - main) / tick_step(span)} style.left="{place(tick, span)}%">
          {
            if time_of_day(tick) == 0 {
              wording.weekday_and_date(day_of(tick))
            } else {
              wording.time(tick)
            }
          }
        </Tick>
      }
    }
  </div>
}

// `steps` is how many ticks this is from its axis's main one. As the axis narrows, the style sheet
// keeps every second tick, then every fourth, and then only that one.
// The mark is the label's own edge, so one never shows without the other.
pub view Tick(steps: Int, children: view(), ...span) {
  <span class.second={steps % 2 == 0} class.fourth={steps % 4 == 0} class.main={steps == 0} ...>
    <small>children()</small>
  </span>
}

pub view Meter(part: Int, whole: Int) {
  <span class="share-meter"><span style.width="{percent(part, whole)}%"></span></span>
}

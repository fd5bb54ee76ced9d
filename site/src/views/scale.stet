// Charts place their marks by percentages, so that they fit any width and their text doesn't
// stretch.
import ../rules/timeline { Span }

pub fn percent(part: Int, whole: Int) -> F64 {
  if whole == 0 { 0.0 } else { (10_000.0 * F64(part) / F64(whole)).round() / 100.0 }
}

pub fn place(minute: Int, span: Span) -> F64 { percent(minute - span.from, span.length()) }

// A round number for the top of an axis, whose half is a whole number too.
pub fn axis_top(largest: Int) -> Int {
  step = if largest <= 10 { 2 } else if largest <= 100 { 10 } else { 20 }
  max(1, largest.ceil_div(step)) * step
}

expect [0, 3, 10, 11, 101].map(axis_top) == [2, 4, 10, 20, 120]

pub view Gridlines(top: Int) {
  for level in [0, top / 2, top] {
    <div class="gridline" style.bottom="{percent(level, top)}%"><span>"{level}"</span></div>
  }
}

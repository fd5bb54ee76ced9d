// A drag across the arrivals chart, which either draws a new period or slides the one that's there.
import widgets/range_slider { Range }
import ../invented/quarter { day_count, last_day }

pub type Day = Int where 0 <= it <= last_day

// `anchor` is the day that was pressed, and `before` is what the period was then.
pub data Drag { anchor: Day, before: Range }

pub fn day_under(x: F64, width: F64) -> Day {
  (x / width * F64(day_count)).floor().to_int_clamped(0, last_day)
}

// The whole quarter has nowhere to slide to, so a drag inside it draws a new period.
fn Drag.is_sliding(self) -> Bool {
  @before.low <= @anchor <= @before.high and @before.high - @before.low < last_day
}

pub fn Drag.days_at(self, day: Day) -> Range {
  require 0 <= @before.low and @before.high <= last_day
  claim 0 <= result.low and result.high <= last_day

  // A drag from outside the period, or across the whole quarter, chooses just the days that it
  // spans.
  spec is_inside = @before.low <= @anchor <= @before.high
  spec is_whole = @before.low == 0 and @before.high == last_day
  claim if is_whole or not is_inside {
    (result.low, result.high) == (@anchor, day) or (result.low, result.high) == (day, @anchor)
  }

  // Any other keeps the period's length, and its place under the pointer until it meets an edge.
  claim if is_inside and not is_whole {
    wanted = @before.low + day - @anchor
    result.high - result.low == @before.high - @before.low
      and (result.low <= wanted or result.low == 0)
      and (result.low >= wanted or result.high == last_day)
  }

  if not @is_sliding() {
    return Range { low: min(@anchor, day), high: max(@anchor, day) }
  }

  shift = (day - @anchor).clamp(-@before.low, last_day - @before.high)
  Range { low: @before.low + shift, high: @before.high + shift }
}

// What makes a scroll harmless. A touch changes the period or the moment as it lands, before the
// browser knows whether it's a drag or a scroll. So a drag begins by noting that choice, and ends
// in one of two ways. Finishing it keeps the change, and abandoning it puts the choice back.
import widgets/range_slider { Range }
import ./dashboard
import ./playhead { Position }

pub type Choice = period | moment

var period = Undo<Range> {}
var moment = Undo<Position> {}

// The panels follow a period that may yet be put back. Whatever couldn't be undone, such as turning
// a list's page or going on with a replay, waits until it's settled.
pub live is_period_unsettled = @period.before is not none
pub live settled_days = @period.before else dashboard.days

pub fn begin(choice: Choice) {
  match choice {
    :period => @period.begin(dashboard.days)
    :moment => @moment.begin(playhead.position)
  }
}

pub fn finish(choice: Choice) {
  match choice {
    :period => @period.finish()
    :moment => @moment.finish()
  }
}

pub fn abandon(choice: Choice) {
  match choice {
    :period => dashboard.choose_days(@period.abandon())
    :moment => playhead.put_back(@moment.abandon())
  }
}

// Several fingers can drag one choice at once. `before` is what it was when the first of them
// landed, and is kept until the last has lifted.
type Undo<T> { before: T? = none, drags: Int = 0 }

fn Undo.begin(edit self, take current: T) {
  if @drags == 0 { @before = current }
  @drags += 1
}

fn Undo.finish(edit self) {
  @drags -= 1
  if @drags == 0 { @before = none }
}

fn Undo.abandon<T: Copy>(edit self) -> T {
  before = @before else panic("only a drag that has begun can be abandoned")
  @finish()
  before
}

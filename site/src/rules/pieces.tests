import ../invented/quarter
import ../records { invented_cases }
import ./teams { roster, roster_start }

fn length(pieces: [Piece]) -> Int { pieces.sum(piece => piece.span.length()) }

test "every invented promise's pieces add up to its span, its time used and its lateness" {
  for case in invented_cases() {
    for promise in case.promises {
      pieces = of_promise(case.ticket, promise)
      expect length(pieces) == promise.span.length()
      expect length(pieces.filter(piece => piece.phase == :running)) == promise.used
      expect length(pieces.filter(piece => piece.is_late)) == max(0, promise.used - promise.allowed)
    }
  }
}

// A slow model of a ticket's strips. It replays the bare events one minute at a time, and takes the
// teams' hours from their rosters.
fn paint(ticket: Ticket, allowed: Int, rosters: [List<Duty>]) -> List<List<Piece>> {
  var strips = List<List<Piece>>(), team = ticket.history[0].team
  var is_promised = false, is_paused = false, used = 0
  for i, step in ticket.history {
    match step.event {
      :arrived | :followed_up | :reopened => {
        strips.push([])
        is_promised = true
        is_paused = false
        used = 0
      }
      :replied | :closed => is_promised = false
      :paused => is_paused = true
      :resumed => is_paused = false
      :transferred(to) => team = to
    }

    if not is_promised { continue }
    edit strip = strips[strips.size - 1]
    for minute in step.at..(ticket.history.get(i + 1)?.at else quarter.end) {
      phase: Phase = match rosters[Int(team)][minute - roster_start] {
        _ if is_paused => :with_customer
        :working => :running
        :off_hours => :off_hours
        :holiday => :holiday
      }

      if phase == :running { used += 1 }
      is_late = phase == :running and used > allowed
      if strip.last().map(it => (it.team, it.phase, it.is_late)) != (team, phase, is_late) {
        strip.push(Piece { span: Span { from: minute, to: minute }, team, phase, is_late })
      }

      strip[strip.size - 1].span.to = minute + 1
    }
  }

  strips
}

test "every invented strip has each piece with the right team, at the right time" {
  rosters = Team.all.map(roster)
  for case in invented_cases() {
    allowed = [120, 240, 480][Int(case.ticket.request.priority)]
    strips = case.promises.map(it => of_promise(case.ticket, it))
    expect strips == paint(case.ticket, allowed, rosters)
  }
}

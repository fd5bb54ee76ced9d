// A promise, cut into the pieces that its strip draws.
import ./calendar { Duty }
import ./clock { Phase }
import ./promises { Promise }
import ./teams { Team }
import ./ticket { Ticket }
import ./timeline { Span }

// `is_late` marks the time that a clock ran after the promised time had gone.
pub data Piece { span: Span, team: Team, phase: Phase, is_late: Bool }

spec fn is_true_of(piece: Piece, ticket: Ticket, promise: Promise) -> Bool {
  every minute in piece.span.from..piece.span.to {
    is_out_of_time = promise.miss is some(miss) and miss.ran_out_at <= minute
    piece.team == ticket.holder_at(minute)
      and piece.phase == clock.phase_at(ticket, minute)
      and piece.is_late == (is_out_of_time and clock.is_running(ticket, minute))
  }
}

// The pieces run from `from` to `to`, with no gap or overlap, and none is empty.
spec fn covers(pieces: [Piece], from: Int, to: Int) -> Bool {
  (pieces.last()?.span.to else from) == to and every i, piece in pieces {
    piece.span.from < piece.span.to
      and piece.span.from == if i == 0 { from } else { pieces[i - 1].span.to }
  }
}

pub fn of_promise(ticket: Ticket, promise: Promise) -> List<Piece> {
  claim covers(result, promise.span.from, promise.span.to)
  claim every piece in result { is_true_of(piece, ticket, promise) }

  var found = List<Piece>()
  stretches = clock.stretches(ticket, promise.span)
  for i, stretch in stretches {
    invariant covers(
      found,
      promise.span.from,
      stretches[..i].last()?.span.to else promise.span.from,
    )

    (from, to, team, phase) = (stretch.span.from, stretch.span.to, stretch.team, stretch.phase)
    cut = match promise.miss {
      some(miss) if phase == :running => miss.ran_out_at.clamp(from, to)
      else => to
    }

    add(edit found, Piece { span: Span { from, to: cut }, team, phase, is_late: false })
    add(edit found, Piece { span: Span { from: cut, to }, team, phase, is_late: true })
  }

  found
}

// The clock's stretches end at each midnight, so those that would look alike are joined here.
fn add(edit found: List<Piece>, piece: Piece) {
  if piece.span.length() == 0 { return }
  if found.last() is some(last) and Piece { ..last, span: piece.span } == piece {
    found[found.size - 1].span.to = piece.span.to
  } else {
    found.push(piece)
  }
}

// The parts of a span in which a team had this duty, whether or not it held the ticket.
pub fn of_duty(team: Team, duty: Duty, span: Span) -> List<Span> {
  claim every part in result {
    every minute in part.from..part.to {
      span.has(minute) and team.calendar.duty_at(minute) == duty
    }
  }

  claim every minute in span.from..span.to {
    if team.calendar.duty_at(minute) == duty {
      any part in result { part.has(minute) }
    }
  }

  var found = List<Span>(), from = span.from
  while from < span.to {
    to = min(team.calendar.next_change(from), span.to)
    if team.calendar.duty_at(from) == duty { found.push(Span { from, to }) }
    from = to
  }

  found
}

// The teams that held the ticket during a promise, in the order that they first did.
pub fn holders(pieces: [Piece], promise: Promise) -> List<Team> {
  claim every team: Team {
    has_held = team == promise.last_team or pieces.any(piece => piece.team == team)
    result.count(it => it == team) == Int(has_held)
  }

  var teams = List<Team>()
  in_turn = pieces.map(piece => piece.team) + [promise.last_team]
  for i, team in in_turn {
    invariant every other: Team {
      teams.count(it => it == other) == Int(in_turn[..i].has(other))
    }

    if not teams.has(team) { teams.push(team) }
  }

  teams
}

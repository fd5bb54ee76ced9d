// A promise, cut into the pieces that its strip draws.
import ./calendar { Duty }
import ./clock { Phase }
import ./promises { Promise }
import ./teams { Team }
import ./ticket { Ticket }
import ./timeline { Span }

// `is_late` marks the time that a clock ran after the promised time had gone.
pub data Piece { span: Span, team: Team, phase: Phase, is_late: Bool }

pub fn of_promise(ticket: Ticket, promise: Promise) -> List<Piece> {
  var found = List<Piece>()
  for stretch in clock.stretches(ticket, promise.span) {
    (from, to, team, phase) = (stretch.span.from, stretch.span.to, stretch.team, stretch.phase)
    cut = match promise.miss {
      some(miss) if phase == :running => miss.ran_out_at.clamp(from, to)
      else => to
    }

    add(edit found, Piece { span: Span { from, to: cut }, team, phase, is_late: false })
    add(edit found, Piece { span: Span { from: cut, to }, team, phase, is_late: true })
  }

  found
}

// The clock's stretches end at each midnight, so those that would look alike are joined here.
fn add(edit found: List<Piece>, piece: Piece) {
  if piece.span.length() == 0 { return }
  if found.last() is some(last) and Piece { ..last, span: piece.span } == piece {
    found[found.size - 1].span.to = piece.span.to
  } else {
    found.push(piece)
  }
}

// The parts of a span in which a team had this duty, whether or not it held the ticket.
pub fn of_duty(team: Team, duty: Duty, span: Span) -> List<Span> {
  var found = List<Span>(), from = span.from
  while from < span.to {
    to = min(team.calendar.next_change(from), span.to)
    if team.calendar.duty_at(from) == duty { found.push(Span { from, to }) }
    from = to
  }

  found
}

// The teams that held the ticket during a promise, in the order that they first did.
pub fn holders(pieces: [Piece], promise: Promise) -> List<Team> {
  var teams = List<Team>()
  for team in pieces.map(piece => piece.team) + [promise.last_team] {
    if not teams.has(team) { teams.push(team) }
  }

  teams
}

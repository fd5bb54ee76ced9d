import ../invented/histories
import ../invented/quarter
import ./promises { Case, Targets }

fn length(pieces: [Piece]) -> Int { pieces.sum(piece => piece.span.length()) }

test "every invented promise's pieces add up to its span, its time used and its lateness" {
  for ticket in histories.invent(1) {
    for promise in Case(ticket, Targets {}, quarter.end).promises {
      pieces = of_promise(ticket, promise)
      expect length(pieces) == promise.span.length()
      expect length(pieces.filter(piece => piece.phase == :running)) == promise.used
      expect length(pieces.filter(piece => piece.is_late)) == max(0, promise.used - promise.allowed)
    }
  }
}

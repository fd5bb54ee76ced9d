// One promise from start to end, with a lane for each party whose turn it was.
import ../rules/pieces { Piece }
import ../rules/promises { Promise }
import ../rules/teams { Team }
import ../rules/ticket { Ticket }
import ../rules/timeline { Span }
import ../wording
import ./axis { TimeAxis }
import ./scale { percent, place }

pub view Strip(ticket: Ticket, promise: Promise) {
  span = promise.span
  all = pieces.of_promise(ticket, promise)
  pauses = all.filter(piece => piece.phase == :with_customer)

  <div class="strip">
    for team in pieces.holders(all, promise) {
      held = all.filter(piece => piece.team == team and piece.phase != :with_customer)
      <TeamLane team={team} held={held} span={span}/>
    }
    if not pauses.is_empty() { <CustomerLane pauses={pauses} span={span}/> }
    <div class="overlay">
      if promise.miss is some(miss) {
        left = place(miss.ran_out_at, span)
        <div class="deadline" class.on-right={left > 50.0} style.left="{left}%">
          <span>"Time ran out"</span>
        </div>
      }
    </div>
    <div class="times"><TimeAxis span={span}/></div>
  </div>
}

view TeamLane(team: Team, held: List<Piece>, span: Span) {
  used = held.filter(piece => piece.phase == :running).sum(piece => piece.span.length())

  <div class="party">
    <b>{team.label}</b><small class="fine-print">" ran {wording.hours(used)}"</small>
  </div>
  <div class="track">
    for shift in pieces.of_duty(team, :working, span) key shift.from {
      <Mark class="shift" part={shift} whole={span}/>
    }
    for day_off in pieces.of_duty(team, :holiday, span) key day_off.from {
      <Mark class="day-off" part={day_off} whole={span}/>
    }
    <Pieces held={held} span={span}/>
  </div>
}

view CustomerLane(pauses: List<Piece>, span: Span) {
  waited = pauses.sum(piece => piece.span.length())

  <div class="party">
    <b>"Customer"</b><small class="fine-print">" took {wording.elapsed(waited)}"</small>
  </div>
  <div class="track"><Pieces held={pauses} span={span}/></div>
}

view Pieces(held: List<Piece>, span: Span) {
  for piece in held key piece.span.from {
    <Mark
      class="piece phase-{piece.phase.name}"
      class.late={piece.is_late}
      role="img"
      tabindex="0"
      aria-label={describe(piece)}
      data-tip={describe(piece)}
      part={piece.span}
      whole={span}
    />
  }
}

view Mark(part: Span, whole: Span, ...div) {
  <div
    style.left="{place(part.from, whole)}%"
    style.width="{percent(part.length(), whole.length())}%"
    ...
  ></div>
}

fn describe(piece: Piece) -> Text {
  team = piece.team.label
  what: Text = match piece.phase {
    :running if piece.is_late => "{team}'s clock ran late"
    :running => "{team}'s clock ran"
    :off_hours => "{team} was away"
    :holiday => "{team} had a holiday"
    :with_customer => "Waiting on the customer"
    :closed => "Closed"
  }

  "{what} for {wording.elapsed(piece.span.length())} from {wording.moment(piece.span.from)}"
}

pub view StripLegend() {
  <ul class="legend">
    <li><span class="swatch is-running"></span>"Clock running"</li>
    <li><span class="swatch is-overdue"></span>"Running late"</li>
    <li><span class="swatch is-stopped"></span>"Held while away"</li>
    <li><span class="swatch is-customer"></span>"Waiting on customer"</li>
    <li><span class="swatch shift"></span>"Working hours"</li>
    <li><span class="swatch day-off"></span>"Holiday"</li>
  </ul>
}

// One ticket, with a strip and a verdict for each of its promises.
import icons { Icon }
import widgets/dialog
import ../dashboard
import ../rules/kinds
import ../rules/promises { Case, Promise }
import ../rules/ticket { Ticket }
import ../wording
import ./history { History }
import ./strip { Strip, StripLegend }
import ./time_split { TimeSplit }

pub view TicketDialog(case: Case) {
  request = case.ticket.request

  <dialog.Dialog class="ticket" aria-labelledby="ticket-title" on.close={dashboard.close_ticket()}>
    <header>
      <hgroup>
        <h2 id="ticket-title">"#{case.ticket.id} {request.subject}"</h2>
        <p>"{request.customer} · {request.topic.label} · {request.priority.label} priority"</p>
      </hgroup>
      <button class="icon ghost" aria-label="Close" on.click={dashboard.close_ticket()}>
        <Icon name={icons.x}/>
      </button>
    </header>
    <StripLegend/>
    for i, promise in case.promises key i { <PromiseCard ticket={case.ticket} promise={promise}/> }
    <History case={case}/>
  </dialog.Dialog>
}

view PromiseCard(ticket: Ticket, promise: Promise) {
  <section class="promise">
    <div class="row">
      <h3>
        "A reply within {wording.hours(promise.allowed)}, promised {wording.moment(promise.span.from)}"
      </h3>
      if promise.miss is some(miss) {
        <span class="badge danger">"Missed by {miss.team.label}"</span>
      } else if promise.ending == :replied {
        <span class="badge success">"Kept"</span>
      }
    </div>
    <Strip ticket={ticket} promise={promise}/>
    <p class="verdict">
      if promise.miss is some(miss) {
        local = wording.local_time(miss.team, miss.ran_out_at)
        "Time ran out with {miss.team.label} on {wording.moment(miss.ran_out_at)} ({local}). "
      }
      {outcome(promise)}
    </p>
    if promise.miss is some(miss) {
      kind = kinds.kind_of(miss)
      <p class="kind">
        <b>"{kind.label}."</b>" {kind.meaning} Who used the {wording.hours(promise.allowed)}:"
      </p>
      <TimeSplit parts={miss.parts}/>
    }
  </section>
}

fn outcome(promise: Promise) -> Text {
  ending: Text = match promise.ending {
    :replied => "{promise.last_team.label} replied"
    :closed_unanswered => "It was closed without a reply"
    :still_waiting => "The records end with no reply"
  }

  used = wording.hours(promise.used)
  "{ending} after {used} on the clock, and {wording.elapsed(promise.span.length())} in all."
}

// Everything that happened to a ticket, in order.
import icons { Icon }
import ../rules/promises { Case }
import ../rules/ticket { Step }
import ../wording

pub view History(case: Case) {
  handoffs = case.promises.flat_map(promise => promise.handoffs)

  <section class="history">
    <h3>"The whole history"</h3>
    <ol>
      for i, step in case.ticket.history key i {
        <li>
          <span class="what">
            <StepText step={step} time_left={handoffs.first_where(it => it.step == i)?.time_left}/>
          </span>
          <span>" {wording.moment(step.at)} "</span>
          <small>{wording.local_time(step.team, step.at)}</small>
        </li>
      }
    </ol>
  </section>
}

// Only a handoff has a `time_left`.
view StepText(step: Step, time_left: Int?) {
  team = step.team.label

  match step.event {
    :arrived => { <Icon name={icons.inbox}/>"Arrived at {team}" }
    :replied => { <Icon name={icons.reply}/>"{team} replied" }
    :followed_up => {
      <Icon name={icons.message_circle}/>"The customer followed up"
    }
    :paused => {
      <Icon name={icons.pause}/>"{team} paused it to ask the customer for details"
    }
    :resumed => { <Icon name={icons.play}/>"The customer sent the details" }
    :transferred(_) => {
      <Icon name={icons.arrow_right_left}/>"Transferred to {team}"
      match time_left {
        some(0) => " with no time left"
        some(minutes) => " with {wording.hours(minutes)} left"
        none => {}
      }
    }
    :closed => { <Icon name={icons.check}/>"Closed" }
    :reopened => { <Icon name={icons.rotate_ccw}/>"The customer reopened it" }
  }
}

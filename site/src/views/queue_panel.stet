// The queue at one moment, with a dot for each open ticket, placed by its team and its age.
import icons { Icon }
import ../dashboard
import ../playhead
import ../rules/queue { AgeBand, Standing, Waiting }
import ../rules/teams { Team }
import ../wording
import ./team_choice { TeamBadge }
import ./time_controls { TimeControls }
import ./topics { TopicBadge }

const overdue_and_paused = "Overdue, waiting on customer"

pub view QueuePanel() {
  live waiting = queue.queue_at(dashboard.cases, playhead.minute, team: dashboard.team)
  live overdue = @waiting.count(it => it.standing == :overdue)
  live paused = @waiting.count(it => it.is_overdue_and_paused())

  <section class="panel full-width queue" aria-labelledby="queue-title">
    <header>
      <h2 id="queue-title">"The queue on {wording.moment(playhead.minute)}"</h2>
      <TeamBadge/>
      <TopicBadge/>
      <p>
        "{@waiting.size} open, {@overdue} overdue"
        if @paused > 0 { ", {@paused} of them waiting on the customer" }
        "."
      </p>
      <TimeControls/>
    </header>
    <button class="link skip" on.click={Window.focus("handoffs-title")}>"Skip the dots"</button>
    <div class="lanes">
      <div class="lane bands">
        <div class="holder"></div>
        for band in AgeBand.all {
          <div class="band fine-print">
            "{band.label} " <b>"{@waiting.count(it => it.band() == band)}"</b>
          </div>
        }
      </div>
      for team in Team.all if dashboard.team is none or dashboard.team == team {
        <Lane team={team} minute={playhead.minute} held={@waiting.filter(it => it.team == team)}/>
      }
    </div>
    <Key/>
  </section>
}

view Key() {
  <div class="key">
    <p class="fine-print">"Each dot is a ticket, by age. Click one to open it."</p>
    <ul class="legend" aria-label="Key to the dots">
      for standing in Standing.all {
        <li><span class="swatch is-{standing.name}"></span>{standing.label}</li>
        if standing == :overdue {
          <li><span class="swatch is-overdue paused"></span>{overdue_and_paused}</li>
        }
      }
    </ul>
  </div>
}

view Lane(team: Team, minute: Int, held: List<Waiting>) {
  duty = team.calendar.duty_at(minute)

  <div
    class="lane team-{team.name}"
    class.at-work={duty == :working}
    role="group"
    aria-label={team.label}
  >
    <div class="holder">
      <Icon
        name={match duty {
          :working => icons.sun
          :off_hours => icons.moon
          :holiday => icons.party_popper
        }}
      />
      <span>"{team.label} " <b>"{held.size}"</b></span>
      <small class="fine-print">
        "{wording.local_time(team, minute)}, {duty_text(team, minute)}"
      </small>
    </div>
    for band in AgeBand.all {
      <div class="dots band-{band.name}">
        in_band = held.filter(it => it.band() == band)
        for ticket in in_band.sorted_by(it => (Int(it.standing), it.is_overdue_and_paused())) {
          <Dot ticket={ticket}/>
        }
      </div>
    }
  </div>
}

fn duty_text(team: Team, minute: Int) -> Text {
  if team.calendar.holiday_at(minute) is some(holiday) { return holiday.name }
  if team.calendar.duty_at(minute) == :working { "at work" } else { "away" }
}

view Dot(ticket: Waiting) {
  age = wording.elapsed(ticket.age)
  standing = if ticket.is_overdue_and_paused() { overdue_and_paused } else { ticket.standing.label }
  label = "#{ticket.id} {ticket.request.subject} · {age} old · {standing}"

  <button
    class="plain dot is-{ticket.standing.name}"
    class.paused={ticket.is_overdue_and_paused()}
    aria-label={label}
    data-tip={label}
    on.click={dashboard.open_ticket(ticket.id)}
  ></button>
}

// Each team's working week and holidays, and the hours of that week in which its time ran out.
import ../dashboard
import ../rules/missed_hours
import ../rules/teams { Team }
import ../rules/timeline { hour }
import ../wording
import ./scale { percent }
import ./topics { TopicBadge }

pub view TeamHours() {
  live counts = Team.all.map(team => missed_hours.misses_by_hour(dashboard.late, team))
  live most = @counts.flat_map(week => week.values()).max() else 0

  <section class="panel full-width" aria-labelledby="hours-title">
    <header>
      <h2 id="hours-title">"Hours and holidays"</h2>
      <TopicBadge/>
      <p>
        "Each team's week in its own time. The numbers show when time ran out for the period's late tickets."
      </p>
    </header>
    <div class="weeks">
      for team in Team.all {
        <TeamCard team={team} counts={@counts[Int(team)]} most={@most}/>
      }
    </div>
  </section>
}

view TeamCard(team: Team, counts: Map<(Int, Int), Int>, most: Int) {
  calendar = team.calendar

  <article class="week-{team.name}">
    <h3>
      "{team.label} "
      <small class="fine-print">
        "{team.city}, {wording.time(calendar.opens)} to {wording.time(calendar.closes)}"
      </small>
    </h3>
    <Week team={team} counts={counts} most={most}/>
    <ul class="holidays" aria-label="Holidays">
      for holiday in calendar.holidays key holiday.day {
        <li><b>{wording.date(holiday.day)}</b>" {holiday.name}"</li>
      }
    </ul>
  </article>
}

view Week(team: Team, counts: Map<(Int, Int), Int>, most: Int) {
  calendar = team.calendar
  (opens, closes) = (calendar.opens / hour, calendar.closes.ceil_div(hour))

  <div class="week">
    <div class="day" aria-hidden="true">
      <span></span>
      for start in opens..closes { <span>{start.zero_pad(2)}</span> }
    </div>
    for weekday in calendar.first_weekday..=calendar.last_weekday {
      <div class="day">
        <span>{wording.weekday(weekday)}</span>
        for start in opens..closes {
          <Hour
            weekday={weekday}
            start={start}
            count={counts.get((weekday, start)) else 0}
            most={most}
          />
        }
      </div>
    }
  </div>
}

view Hour(weekday: Int, start: Int, count: Int, most: Int) {
  if count == 0 {
    <span class="hour"></span>
  } else {
    label = "{wording.weekday(weekday)} from {wording.time(start * hour)}: {count.with_noun("miss", "misses")}"
    <span
      class="hour missed"
      role="img"
      aria-label={label}
      data-tip={label}
      style.--heat="{percent(count, most)}%"
    >
      "{count}"
    </span>
  }
}

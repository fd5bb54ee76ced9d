// Who used the time that each team's late tickets were allowed, and which handoffs led to misses.
import ../dashboard
import ../rules/kinds { Kind }
import ../rules/teams { Team }
import ../wording
import ./route_table { RouteTable }
import ./time_split { TimeSplit }
import ./topics { TopicBadge }

pub view Handoffs() {
  <section class="panel full-width handoffs" aria-labelledby="handoffs-title">
    <header>
      <h2 id="handoffs-title" tabindex="-1">"Handoffs"</h2>
      <TopicBadge/>
      <p>{wording.dates(dashboard.days.low, dashboard.days.high)}</p>
    </header>
    <h3>"Who used the time"</h3>
    <div class="team-misses">
      for team in Team.all { <TeamMisses team={team}/> }
    </div>
    <p class="fine-print meanings">
      "A miss's allowed time is split among the teams whose clocks ran before it ran out."
      for kind in Kind.all { <span>" "<b>"{kind.label}:"</b>" {kind.meaning}"</span> }
    </p>
    <RouteTable/>
  </section>
}

view TeamMisses(team: Team) {
  live counts = Kind.all.map(kind => kinds.count(dashboard.late, team, kind))
  live parts = kinds.total_parts(dashboard.late, team)

  <article class="misses-{team.name}">
    <h4>
      "{team.label} "
      <small class="fine-print">
        {@counts.sum().with_noun("late ticket", "late tickets")}
        if @counts.sum() > 0 { ", allowed {wording.hours(@parts.sum())}" }
      </small>
    </h4>
    <p class="kinds">
      for kind in Kind.all { <span><b>"{@counts[Int(kind)]}"</b>" {kind.label} "</span> }
    </p>
    if @counts.sum() > 0 { <TimeSplit parts={@parts}/> }
  </article>
}

// The share of the period's replies that were late, and whose misses they were. The misses that
// have had no reply are shown beside it.
import ../dashboard
import ../invented/quarter
import ../rules/scores { Score }
import ../rules/teams { Team }
import ../rules/timeline
import ../wording
import ./meter { Meter }
import ./topics { TopicBadge }

pub view LateShare() {
  live replies = scores.replies_in(dashboard.cases, dashboard.period)
  live overall = scores.score(@replies)
  live usual = scores.score(scores.replies_in(dashboard.cases, timeline.days(0, quarter.last_day)))
  live passed_on = scores.count_passed_on(@replies)

  <section class="panel late-share" aria-labelledby="late-share-title">
    <header>
      <h2 id="late-share-title">"Answered late"</h2>
      <TopicBadge/>
      <p>"Replies sent {wording.dates(dashboard.days.low, dashboard.days.high)}"</p>
    </header>
    <p class="headline">
      <strong>{wording.share(@overall.late, @overall.replies)}</strong>
      <span>"{@overall.late} of {@overall.replies.with_noun("reply", "replies")}"</span>
      <small class="fine-print">
        "{wording.share(@usual.late, @usual.replies)} over the whole quarter"
      </small>
    </p>
    <Unanswered score={@overall} count={scores.unanswered(dashboard.late)}/>
    <ul class="team-scores">
      for team in Team.all {
        <TeamScore
          team={team}
          score={scores.team_score(@replies, team)}
          unanswered={scores.team_unanswered(dashboard.late, team)}
        />
      }
    </ul>
    <p class="fine-print">
      "A miss belongs to the team that held the ticket when time ran out."
      if @passed_on > 0 { " Another team sent {@passed_on} of these late replies." }
    </p>
  </section>
}

view TeamScore(team: Team, score: Score, unanswered: Int) {
  <li>
    <span>"{team.label} "</span>
    <small class="fine-print">"{score.late} of {score.replies.with_commas()} "</small>
    <b>{wording.share(score.late, score.replies)}</b>
    <Meter part={score.late} whole={score.replies}/>
    <Unanswered score={score} count={unanswered}/>
  </li>
}

view Unanswered(score: Score, count: Int) {
  <p class="unanswered" class.muted={count == 0}>
    {count.with_noun("unanswered miss", "unanswered misses")}
    if count > 0 {
      counted = score.with_unanswered(count)
      pronoun = if count == 1 { "it" } else { "them" }
      ", {wording.share(counted.late, counted.replies)} with {pronoun}"
    }
  </p>
}

// The topics, with their figures for the period. Choosing one narrows the rest of the page to it.
import ../dashboard
import ../invented/quarter
import ../rules/ledger
import ../rules/scores
import ../rules/ticket { Topic }
import ../wording
import ./meter { Meter }

pub view Topics() {
  <section class="panel topics" aria-labelledby="topics-title">
    <header>
      <h2 id="topics-title">"Topics"</h2>
      <p>
        if dashboard.topic is some(topic) {
          "Only {topic.label}"
        } else {
          "Click one to see it alone."
        }
      </p>
      <button
        class="small"
        disabled={dashboard.topic is none}
        on.click={dashboard.choose_topic(none)}
      >
        "All topics"
      </button>
    </header>
    <div class="choices">
      for topic in Topic.all { <TopicButton topic={topic}/> }
    </div>
  </section>
}

view TopicButton(topic: Topic) {
  live cases = dashboard.cases_about(topic)
  live daily = ledger.daily_arrivals(@cases.map(case => case.ticket), quarter.day_count)
  live arrivals = @daily[dashboard.days.low..=dashboard.days.high].sum()
  live score = scores.score(scores.replies_in(@cases, dashboard.period))
  live is_chosen = dashboard.topic == topic

  <button
    class="plain topic"
    aria-pressed={@is_chosen}
    on.click={dashboard.choose_topic(if @is_chosen { none } else { topic })}
  >
    <span>"{topic.label} "</span>
    <small class="fine-print">"{@arrivals} new "</small>
    <Meter part={@score.late} whole={@score.replies}/>
    <span class="late">
      <b>{wording.share(@score.late, @score.replies)}</b><small class="fine-print">" late"</small>
    </span>
  </button>
}

// A reminder that a panel's figures are for one topic.
pub view TopicBadge() {
  if dashboard.topic is some(topic) { <span class="badge primary">{topic.label}</span> }
}

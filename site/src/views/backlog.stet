// The backlog over the period: its ledger, a chart of what the open tickets were waiting for, and
// its peaks.
import ../dashboard
import ../playhead
import ../rules/curve { Census, Curve }
import ../rules/ledger { Ledger }
import ../rules/peaks { Peak }
import ../rules/queue { Standing }
import ../rules/timeline { Span }
import ../wording
import ./axis { TimeAxis }
import ./scale { Gridlines }
import ./scrubber { Scrubber }
import ./team_choice { TeamBadge, TeamPicker }
import ./topics { TopicBadge }

pub view Backlog() {
  live curve = Curve(dashboard.cases, dashboard.period, team: dashboard.team)

  <section class="panel backlog" aria-labelledby="backlog-title">
    <header>
      <h2 id="backlog-title">"Backlog"</h2>
      <TeamBadge/>
      <TopicBadge/>
      <p>{wording.dates(dashboard.days.low, dashboard.days.high)}</p>
      <TeamPicker/>
      <Legend/>
    </header>
    <Equation/>
    <Chart curve={@curve} period={dashboard.period}/>
    <ul class="peaks" aria-label="Peaks">
      <PeakItem state="open" found={@curve.most_open}/>
      <PeakItem state="overdue" found={@curve.most_overdue}/>
    </ul>
  </section>
}

view Legend() {
  <ul class="legend">
    for standing in Standing.all {
      <li><span class="swatch is-{standing.name}"></span>{standing.label}</li>
    }
  </ul>
}

view Equation() {
  live sums = Ledger(dashboard.tickets, dashboard.period, team: dashboard.team)

  <dl class="equation" class.with-transfers={@sums.has_transfers()}>
    <Term label="Opening" count={@sums.opening}/>
    <Term sign="+" label="Arrived" count={@sums.arrivals}/>
    <Term sign="+" label="Reopened" count={@sums.reopenings}/>
    if @sums.has_transfers() {
      <Term sign="+" label="Transferred in" count={@sums.transfers_in}/>
      <Term sign="−" label="Transferred out" count={@sums.transfers_out}/>
    }
    <Term sign="−" label="Closed" count={@sums.closures}/>
    <Term sign="=" label="Closing" count={@sums.closing}/>
  </dl>
}

view Term(label: Str, count: Int, sign: Str? = none) {
  <div>
    <dt class="fine-print">{label}</dt>
    <dd>
      if sign is some(symbol) { <span class="sign">"{symbol} "</span> }
      {count.with_commas()}
    </dd>
  </div>
}

view Chart(curve: Curve, period: Span) {
  top = scale.axis_top(curve.most_open?.count else 0)

  <div class="chart">
    <div class="plot curve">
      <Gridlines top={top}/>
      <svg
        viewBox="0 0 {period.length()} {top}"
        preserveAspectRatio="none"
        role="img"
        aria-label="Open tickets over the period"
      >
        // Each layer reaches down to zero, so the tallest is drawn first.
        for standing in Standing.all.reversed() {
          <polygon class="is-{standing.name}" points={outline(curve.points, period, standing)}/>
        }
      </svg>
      <Scrubber/>
    </div>
    <TimeAxis span={period}/>
  </div>
}

// The edge of a standing's layer, stacked on those before it. The style sheet turns it upright.
fn outline(series: [Census], period: Span, standing: Standing) -> Text {
  var points = "0,0"
  for census in series {
    points.add(" {census.minute - period.from},{census.counts[..Int(standing) + 1].sum()}")
  }

  "{points} {period.length() - 1},0"
}

view PeakItem(state: Str, found: Peak?) {
  <li>
    if found is some(peak) {
      <button class="small" on.click={playhead.choose(peak.minute)}>
        <span>
          "Most {state}: " <b>{peak.count.with_commas()}</b> " on {wording.moment(peak.minute)}"
        </span>
      </button>
    } else {
      "None were {state}"
    }
  </li>
}

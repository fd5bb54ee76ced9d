// The arrivals chart, on which the period is chosen.
import ../dashboard
import ../drags
import ../invented/quarter { Incident, day_count }
import ../rules/ledger
import ../wording
import ./axis { WeekAxis }
import ./brush { Day, Drag }
import ./days_slider { DaysSlider }
import ./drag_area { DragArea }
import ./scale { Gridlines, percent }

pub view Arrivals() {
  <section
    class="panel arrivals"
    class.unsettled={drags.is_period_unsettled}
    aria-labelledby="arrivals-title"
  >
    <header>
      <h2 id="arrivals-title">"Arrivals"</h2>
      <p>"Tickets a day. Drag across the chart to choose a period."</p>
      <button
        class="small"
        disabled={dashboard.days == dashboard.whole_quarter}
        on.click={dashboard.choose_days(dashboard.whole_quarter)}
      >
        "Whole quarter"
      </button>
    </header>
    <div class="chart">
      <Incidents/>
      <Bars/>
      <WeekAxis day_count={day_count}/>
      <DaysSlider/>
    </div>
  </section>
}

view Incidents() {
  <div class="incidents">
    for incident in Incident.all {
      <button
        class="small"
        style.left="{percent(incident.first + incident.last + 1, 2 * day_count)}%"
        aria-pressed={dashboard.days == dashboard.days_of(incident)}
        on.click={dashboard.choose_days(dashboard.days_of(incident))}
      >
        {incident.label}
      </button>
    }
  </div>
}

view Bars() {
  var anchor: Day = 0
  live counts = ledger.daily_arrivals(dashboard.tickets, day_count)
  live top = scale.axis_top(@counts.max() else 0)

  fn follow(event: PointerEvent) {
    drag = Drag { anchor: @anchor, before: drags.settled_days }
    dashboard.choose_days(drag.days_at(brush.day_under(event.x, event.width)))
  }

  (first, last) = (dashboard.days.low, dashboard.days.high)

  <DragArea
    choice={:period}
    class="plot bars"
    role="img"
    aria-label="Tickets that arrived on each day"
    on.begin={@anchor = brush.day_under(value.x, value.width)}
    on.follow={follow(value)}
  >
    <Gridlines top={@top}/>
    for day, count in @counts key day {
      <div
        class="bar"
        data-tip="{wording.weekday_and_date(day)}: {count.with_noun("ticket", "tickets")}"
        class.chosen={first <= day <= last}
        style.height="{percent(count, @top)}%"
      ></div>
    }
    if dashboard.days != dashboard.whole_quarter {
      <div
        class="brush"
        style.left="{percent(first, day_count)}%"
        style.width="{percent(last + 1 - first, day_count)}%"
      ></div>
    }
  </DragArea>
}

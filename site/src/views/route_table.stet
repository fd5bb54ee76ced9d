// The routes that the period's handoffs took. Choosing one lists its handoffs.
import extra/data_table { column }
import ../dashboard
import ../rules/handoffs { Route }
import ../rules/routes
import ../wording
import ./route_list { RouteList }

fn button_id(route: Route) -> HtmlName { "route-{route.sender.name}-{route.receiver.name}" }

// The rows have an order of their own, so no column sorts them.
pub view RouteTable() {
  var chosen: Route? = none

  // Most tickets never change hands, and a drag needn't go through those.
  live cases = dashboard.cases.filter(case => case.promises.any(it => not it.handoffs.is_empty()))
  live listed = routes.handoffs_in(@cases, dashboard.period)
  live earlier = routes.handed_over_before(@cases, dashboard.period)
  live columns = [
    column("route", "Route", has_data: false),
    column("handoffs", "Handoffs", sortable: false),
    column("receiver_away", "Receiver away", sortable: false),
    column("no_time_left", "No time left", sortable: false),
    column("median_left", "Median left", sortable: false),
    column("misses", "Led to a miss", sortable: false),
  ]
  live table = data_table.table(routes.figures(@listed), row => wording.route(row.route), @columns)

  // The focus goes back to the route, unless the period no longer has it.
  fn close_list(route: Route) {
    @chosen = none
    is_shown = @listed.any(it => it.handoff.route == route)
    Window.focus(if is_shown { button_id(route) } else { "routes-title" })
  }

  <section class="routes" aria-labelledby="routes-title">
    <h3 id="routes-title" tabindex="-1">"Routes"</h3>
    <data_table.Table table={@table} label="Routes" empty="There were no handoffs in this period.">
      view cell(row, field) {
        match field {
          "route" => <button
            id={button_id(row.route)}
            class="plain row-link"
            aria-expanded={@chosen == row.route}
            on.click={@chosen = if @chosen == row.route { none } else { row.route }}
          >
            {wording.route(row.route)}
          </button>
          "median_left" => "{wording.hours(row.median_left)}"
          "misses" => <b class.danger={row.misses > 0}>"{row.misses}"</b>
          else => "{@table.cell_text(row, field)}"
        }
      }
    </data_table.Table>
    if @earlier > 0 {
      <p class="earlier">"Handoffs made before this period led to {@earlier} of its misses."</p>
    }
    <p class="fine-print">
      "A handoff is a transfer to another team while a reply is outstanding. It led to a miss if it "
      "was the last before time ran out, on one of the period's late tickets. "
      "Choose a route to list its handoffs."
    </p>
  </section>
  if @chosen is some(route) {
    <RouteList
      key={wording.route(route)}
      route={route}
      listed={@listed}
      on.close={close_list(route)}
    />
  }
}

// The chosen route's handoffs of the period, each of which opens its ticket.
import fields
import icons { Icon }
import extra/data_table { column }
import ../dashboard
import ../rules/handoffs { Route }
import ../rules/routes { ListedHandoff }
import ../wording
import ./paging { period_paging }

pub data Row { id: Int, step: Int, ticket: Text, at: Int, time_left: Int, led_to_miss: Bool }

pub Row is fields.Fields

fn to_row(listed: ListedHandoff) -> Row {
  Row {
    id: listed.id,
    step: listed.handoff.step,
    ticket: "#{listed.id} {listed.subject}",
    at: listed.handoff.at,
    time_left: listed.handoff.time_left,
    led_to_miss: listed.led_to_miss,
  }
}

// A ticket can take a route twice, even in one minute.
fn row_key(row: Row) -> Text { "{row.id} {row.step}" }

pub view RouteList(route: Route, listed: List<ListedHandoff>, on.close) {
  live paging = period_paging()
  live columns = [
    column("ticket", "Ticket", sortable: false),
    column("at", "When", sortable: false),
    column("time_left", "Time left", sortable: false),
    column("led_to_miss", "Led to a miss", sortable: false),
  ]
  live table = data_table.table(
    routes.along(listed, route).map(to_row),
    row_key,
    @columns,
    @paging.query,
    on.query: @paging.change(value),
  )
  live title = "Handoffs from {wording.route(route)}"

  <section class="route-list" aria-labelledby="route-list-title">
    <header>
      <h3 id="route-list-title" tabindex="-1" autofocus>{@title}</h3>
      <button class="icon ghost" aria-label="Close the list" on.click={on.close()}>
        <Icon name={icons.x}/>
      </button>
    </header>
    <data_table.Table
      table={@table}
      label={@title}
      empty="No handoff took this route in this period."
    >
      view cell(row, field) {
        match field {
          "ticket" => <button class="plain row-link" on.click={dashboard.open_ticket(row.id)}>
            {row.ticket}
          </button>
          "at" => "{wording.moment(row.at)}"
          "time_left" => if row.time_left == 0 {
            "No time left"
          } else {
            "{wording.hours(row.time_left)}"
          }
          else => if row.led_to_miss { <b class="danger">"Yes"</b> } else { "No" }
        }
      }
    </data_table.Table>
    <data_table.Footer table={@table} label="Pages of handoffs"/>
  </section>
}

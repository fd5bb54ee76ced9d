// The table of the period's missed promises, each of which opens its ticket.
import fields
import extra/data_table { DataTable, FilterOption, column }
import ../dashboard
import ../rules/kinds { Kind }
import ../rules/late_list { LateTicket }
import ../rules/ticket { Priority }
import ../wording
import ./paging { period_paging }
import ./topics { TopicBadge }

// A column sorts by its field, so only names are kept as text.
pub data Row {
  id: Int,
  ticket: Text,
  topic: Text,
  priority: Priority,
  missed_by: Text,
  kind: Kind,
  used_by_others: Int,
  ran_out_at: Int,
  late_by: Int,
  outcome: Text,
}

pub Row is fields.Fields

const priorities = Priority.all.map(it => FilterOption { value: it.name, label: it.label })
const miss_kinds = Kind.all.map(it => FilterOption { value: it.name, label: it.label })

fn to_row(late: LateTicket) -> Row {
  Row {
    id: late.id,
    ticket: "#{late.id} {late.request.subject}",
    topic: late.request.topic.label,
    priority: late.request.priority,
    missed_by: late.miss.team.label,
    kind: kinds.kind_of(late.miss),
    used_by_others: kinds.used_by_others(late.miss),
    ran_out_at: late.miss.ran_out_at,
    late_by: late.late_by,
    outcome: outcome(late),
  }
}

// A ticket that was missed twice has two rows.
fn row_key(row: Row) -> Text { "{row.id} {row.ran_out_at}" }

fn outcome(late: LateTicket) -> Text {
  if late.replier is some(team) { return "Answered by {team.label}" }
  if late.is_paused { return "Waiting on customer" }
  if late.ending == :still_waiting { "Still waiting" } else { "Closed unanswered" }
}

pub view LateTickets() {
  live paging = period_paging()
  live columns = [
    column("ticket", "Ticket"),
    column("topic", "Topic"),
    column("priority", "Priority", options: priorities),
    column("missed_by", "Missed by", filter: true),
    column("kind", "Kind", options: miss_kinds, searchable: false),
    column("used_by_others", "Used by others", searchable: false),
    column("ran_out_at", "Time ran out", searchable: false),
    column("late_by", "Working time late", searchable: false),
    column("outcome", "Outcome", filter: true),
  ]
  live table = data_table.table(
    dashboard.late.map(to_row),
    row_key,
    @columns,
    @paging.query,
    default_sort: "-late_by",
    on.query: @paging.change(value),
  )

  <section class="panel full-width late-tickets" aria-labelledby="late-tickets-title">
    <header>
      <h2 id="late-tickets-title">"Late tickets"</h2>
      <TopicBadge/>
      <p>{summary(dashboard.late, dashboard.days.high)}</p>
    </header>
    <DataTable table={@table} label="Late tickets" empty="Nothing was late in this period.">
      view cell(row, field) {
        match field {
          "ticket" => <button class="plain row-link" on.click={dashboard.open_ticket(row.id)}>
            {row.ticket}
          </button>
          "priority" => "{row.priority.label}"
          "kind" => "{row.kind.label}"
          "used_by_others" => "{wording.hours(row.used_by_others)}"
          "ran_out_at" => "{wording.moment(row.ran_out_at)}"
          "late_by" => <b class="danger">{wording.hours(row.late_by)}</b>
          else => "{@table.cell_text(row, field)}"
        }
      }
    </DataTable>
  </section>
}

fn summary(late: [LateTicket], last_day: Int) -> Text {
  answered = late.count(it => it.ending == :replied)
  closed = late.count(it => it.ending == :closed_unanswered)
  waiting = late.count(it => it.ending == :still_waiting and not it.is_paused)
  paused = late.count(it => it.is_paused)
  outstanding = if paused == 0 {
    "and {waiting} still waiting"
  } else {
    "{waiting} still waiting, and {paused} waiting on the customer"
  }

  "{answered} answered late, {closed} closed unanswered, {outstanding} at the end of "
    + "{wording.date(last_day)}. Open one to see whose clock was running."
}

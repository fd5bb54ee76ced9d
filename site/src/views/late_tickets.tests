import test_tabs { becomes_true, css, open_tab }
import ../invented/quarter { Incident }
import ../records { InventedRecords, Records, invented_cases }
import ../rules/promises { Targets }
import ../rules/timeline
import ../testing/awkward { AwkwardRecords }
import ../testing/helpers { click_topic, rows }
import ../testing/sample { SampleRecords }

with test_tabs, Records = SampleRecords {}

test "the misses are listed worst first, as they stood at the end of the period" {
  tab = open_tab("/")
  expect rows(tab, :late_tickets) == [
    "#5 Question 5 | Payments | High | Billing | Own | 0m | Wed 2 Dec, 19:00 | 4h | Still waiting",
    "#2 Question 2 | Payments | Normal | Billing | Shared | 1h | Mon 30 Nov, 16:00 | 2h | Answered by Billing",
    "#3 Question 3 | App and firmware | Urgent | Front desk | Own | 0m | Thu 26 Nov, 12:00 | 1h 30m | Answered by Engineering",
  ]
  expect tab.texts(css(".late-tickets > header p"))[0]
    .starts_with("2 answered late, 0 closed unanswered, and 1 still waiting at the end of 2 Dec.")
  tab.type("Last day", "59")
  tab.type("First day", "59")
  expect rows(tab, :late_tickets) == [
    "#5 Question 5 | Payments | High | Billing | Own | 0m | Wed 2 Dec, 19:00 | 5h | Answered by Billing",
  ]
}

test "a row opens its ticket, and gets the focus back afterward" {
  tab = open_tab("/")
  tab.click("#2 Question 2")
  expect tab.is_visible("Missed by Billing")
  tab.press("escape")
  expect tab.is_focused("#2 Question 2")
}

test "a topic with no misses says so" {
  tab = open_tab("/")
  click_topic(tab, "Account")
  expect tab.is_visible("Nothing was late in this period.")
}

test "sorting by priority puts the most urgent first" {
  tab = open_tab("/")
  tab.click(css("th button", text: "Priority"))
  expect tab.texts(css(".late-tickets .row-link"))
    == ["#3 Question 3", "#5 Question 5", "#2 Question 2"]
}

test "a priority can be filtered by, or searched for" {
  tab = open_tab("/")
  if each(true, false) {
    tab.click("Filter by Priority")
    tab.click(css(".late-tickets label", showing: "Urgent"))
  } else {
    tab.type("Search", "Urgent")
  }

  expect becomes_true(1s, () => tab.texts(css(".late-tickets .row-link")) == ["#3 Question 3"])
}

test "each miss has a key of its own, though misses share tickets and deadlines" {
  cases = invented_cases()
  late = late_list.late_tickets(cases, timeline.days(0, quarter.last_day)).map(to_row)
  expect Set.of(late.map(row => row.id)).size < late.size
  expect Set.of(late.map(row => row.ran_out_at)).size < late.size
  expect Set.of(late.map(row_key)).size == late.size
}

test "a search doesn't read the kinds" with Records = InventedRecords {} {
  set_time_limit(120s)
  tab = open_tab("/")
  expect tab.is_visible("1–10 of 173")
  tab.type("Search", "Inherited")
  expect becomes_true(1s, () => tab.count(css(".late-tickets .row-link")) == 0)
}

test "the late tickets can be filtered to those that are waiting on the customer, or aren't"
    with Records = InventedRecords {} {
  set_time_limit(120s)
  tab = open_tab("/")
  expect tab.has_text(css(".late-tickets"), "1–10 of 173")
  expect tab.texts(css(".late-tickets > header p"))[0].starts_with(
    "137 answered late, 1 closed unanswered, 26 still waiting, and 9 waiting on the customer at"
  )
  tab.click("Filter by Outcome")
  paused = css(".late-tickets label", showing: "Waiting on customer")
  tab.click(paused)
  expect becomes_true(1s, () => rows(tab, :late_tickets).size == 9)
  expect rows(tab, :late_tickets).all(row => row.ends_with("| Waiting on customer"))
  expect ["#3515 ", "#3455 "].all(id => rows(tab, :late_tickets).any(row => row.starts_with(id)))
  tab.click(paused)
  tab.click(css(".late-tickets label", showing: "Still waiting"))
  expect becomes_true(1s, () => tab.has_text(css(".late-tickets"), "1–10 of 26"))
}

test "the late tickets can be sorted by the time that others used, and filtered by kind"
    with Records = InventedRecords {} {
  set_time_limit(120s)
  tab = open_tab("/")
  for _ in 0..2 { tab.click(css("th button", text: "Used by others")) }
  expect rows(tab, :late_tickets)[0].starts_with("#3300 ")
    and rows(tab, :late_tickets)[0].contains("| Inherited | 7h 31m |")
  tab.click("Filter by Kind")
  tab.click(css(".late-tickets label", showing: "Inherited"))
  expect becomes_true(1s, () => tab.is_visible("1–10 of 12"))
  expect rows(tab, :late_tickets).all(row => row.contains("| Inherited |"))
}

// Names go by the alphabet, and anything that has an order of its own goes by that.
fn sorted_by_column(late: [LateTicket], heading: Str) -> List<LateTicket> {
  match heading {
    "Ticket" => late.sorted_by(it => it.id)
    "Topic" => late.sorted_by(it => it.request.topic.label)
    "Priority" => late.sorted_by(it => Targets {}.hours(it.request.priority))
    "Missed by" => late.sorted_by(it => it.miss.team.label)
    "Kind" => late.sorted_by(it => Int(kinds.kind_of(it.miss)))
    "Used by others" => late.sorted_by(it => kinds.used_by_others(it.miss))
    "Time ran out" => late.sorted_by(it => it.miss.ran_out_at)
    "Working time late" => late.sorted_by(it => it.late_by)
    "Outcome" => late.sorted_by(it => (Int(it.ending), it.is_paused, it.replier?.label else ""))
    else => panic("a new column needs its order here")
  }
}

test "every column of the late tickets sorts by what it means" with Records = InventedRecords {} {
  set_time_limit(120s)
  cases = invented_cases()
  late = late_list.late_tickets(cases, timeline.days(Incident.sale.first, Incident.sale.last))
  tab = open_tab("/")
  headings = tab.texts(css("th button"))
  expect headings.size >= 7
  for heading in headings {
    tab.click(css("th button", text: heading))
    first_page = sorted_by_column(late, heading)[..10].map(it => "#{it.id} {it.request.subject}")
    expect (heading, tab.texts(css(".late-tickets .row-link"))) == (heading, first_page)
  }
}

test "every miss is listed, but only those that were answered are in the share"
    with Records = AwkwardRecords {} {
  tab = open_tab("/")
  tab.click("Whole quarter")
  expect rows(tab, :late_tickets) == [
    "#1 Question 1 | Account | Urgent | Engineering | Own | 0m | Fri 1 Jan, 06:30 | 7h | Still waiting",
    "#2 Question 2 | Account | Urgent | Front desk | Own | 0m | Wed 25 Nov, 11:00 | 1h | Closed unanswered",
    "#3 Question 3 | Account | Urgent | Front desk | Own | 0m | Wed 25 Nov, 11:00 | 30m | Answered by Front desk",
    "#3 Question 3 | Account | Urgent | Billing | Own | 0m | Wed 25 Nov, 18:00 | 10m | Answered by Billing",
  ]
  expect tab.has_text(css(".late-tickets"), "2 answered late, 1 closed unanswered, and 1 still")
  expect tab.texts(css(".team-scores small")) == ["1 of 1", "1 of 1", "0 of 0", "0 of 0"]
  expect not tab.has_text(css(".late-share"), "Another team sent")
  expect tab.texts(css(".unanswered")) == [
    "2 unanswered misses, 100.0% with them",
    "1 unanswered miss, 100.0% with it",
    "0 unanswered misses",
    "1 unanswered miss, 100.0% with it",
    "0 unanswered misses",
  ]
}

import test_tabs { BrowserTab, becomes_true, css, open_tab, wait }
import ../records { InventedRecords, Records }
import ../rules/timeline { date }
import ../testing/helpers { click_topic, open_days, queue_moment, queue_summary, rows }
import ../testing/sample { SampleRecords }
import ./backlog { equation, layers, peaks_shown }

with test_tabs, Records = SampleRecords {}

fn badges(tab: BrowserTab) -> List<Text> { tab.texts(css(":is(.backlog, .queue) .badge")) }

test "the page opens on all teams, and comes back to just that" {
  tab = open_tab("/")
  expect tab.texts(css(".team-picker option"))
    == ["All teams", "Front desk", "Billing", "Engineering", "Logistics"]
  expect tab.value("Team") == "" and badges(tab).is_empty()
  before = tab.screen()
  tab.type("Team", "Billing")
  expect badges(tab) == ["Billing", "Billing"]
  tab.type("Team", "All teams")
  expect tab.screen() == before
}

test "a team's sum shows its transfers, if it had any" {
  tab = open_tab("/")
  for (team, sum) in [
    ("Logistics", "0 + 1 + 0 − 0 = 1"),
    ("Billing", "0 + 1 + 0 + 1 − 0 − 1 = 1"),
    ("Engineering", "0 + 0 + 0 + 1 − 0 − 0 = 1"),
    ("Front desk", "1 + 4 + 1 + 0 − 2 − 2 = 2"),
  ] {
    tab.type("Team", team)
    expect (team, equation(tab)) == (team, sum)
  }

  expect tab.texts(css(".equation dt"))
    == ["Opening", "Arrived", "Reopened", "Transferred in", "Transferred out", "Closed", "Closing"]
  tab.type("First day", "56")
  expect equation(tab) == "0 + 1 + 1 − 0 = 2"
}

test "an overdue ticket goes to its new team's chart and peaks as it's transferred" {
  tab = open_tab("/")

  // Ticket 3 is overdue from 12:01 on Thanksgiving, and moves at 12:30, between these two points.
  (before, after) = ("2026-11-26 12:29", "2026-11-26 12:59")
  tab.type("Team", "Front desk")
  expect layers(tab, before) == [1, 1, 1, 1] and layers(tab, after) == [0, 0, 0, 0]
  expect peaks_shown(tab)
    == ["Most open: 2 on Thu 26 Nov, 10:00", "Most overdue: 1 on Thu 26 Nov, 12:01"]
  tab.type("Team", "Engineering")
  expect layers(tab, before) == [0, 0, 0, 0] and layers(tab, after) == [1, 1, 1, 1]
  expect peaks_shown(tab)
    == ["Most open: 1 on Thu 26 Nov, 12:30", "Most overdue: 1 on Thu 26 Nov, 12:30"]
  expect tab.attribute(css(".curve > svg"), "viewBox") == "0 0 11520 2"
}

test "the queue has only the team's lane, and counts only its tickets" {
  tab = open_tab("/")
  tab.type("Team", "Front desk")
  expect tab.texts(css(".holder > span")) == ["Front desk 2"]
  expect tab.texts(css(".queue header p")) == ["2 open, 0 overdue."]
  expect tab.texts(css(".band b")) == ["1", "0", "0", "0", "1"]
}

test "choosing a team doesn't move the moment, or stop a replay" {
  tab = open_tab("/")
  tab.type("Day", "Thu 26 Nov")
  tab.type("Team", "Billing")
  expect tab.is_visible("The queue on Thu 26 Nov, 23:59")
  tab.click("Replay")
  wait(1s)
  moment = queue_moment(tab)
  tab.focus("Team")
  tab.type("Team", "Logistics")
  expect queue_moment(tab) == moment
  wait(1s)
  expect queue_moment(tab) != moment and tab.is_visible("Pause")
}

test "the keyboard can choose a team" {
  set_time_limit(120s)
  tab = open_tab("/")
  tab.focus(css(".topic:last-child"))
  tab.press("tab")
  for team in Team.all {
    tab.press("down")
    expect badges(tab) == [team.label, team.label] and tab.is_focused("Team")
  }
}

test "each team has its own sum, peaks and queue" with Records = InventedRecords {} {
  set_time_limit(120s)
  tab = open_days(date(2026, 11, 28), date(2026, 11, 29))
  expect equation(tab) == "148 + 80 + 7 − 18 = 217"
  tab.type("Team", "Billing")
  expect equation(tab) == "85 + 19 + 0 − 2 = 102"
  expect peaks_shown(tab)
    == ["Most open: 102 on Sun 29 Nov, 23:14", "Most overdue: 2 on Sat 28 Nov, 00:00"]
  expect tab.texts(css(".holder > span")) == ["Billing 102"]
  expect queue_summary(tab).starts_with("The queue on Sun 29 Nov, 23:59: 102 open, 2 overdue")
  expect tab.texts(css(".band b")) == ["5", "8", "6", "60", "23"]
  tab.type("Team", "Front desk")
  expect equation(tab) == "29 + 55 + 4 − 4 = 84"
  tab.type("Team", "Engineering")
  expect equation(tab) == "23 + 4 + 2 − 7 = 22"
  expect peaks_shown(tab)[0] == "Most open: 22 on Sat 28 Nov, 00:00"
  tab.type("Team", "Logistics")
  expect equation(tab) == "11 + 2 + 1 − 5 = 9"
  expect peaks_shown(tab)[1] == "Most overdue: 1 on Sat 28 Nov, 03:18"
}

test "a team's backlog follows the hours allowed and the topic" with Records = InventedRecords {} {
  set_time_limit(120s)
  tab = open_days(date(2026, 11, 28), date(2026, 11, 29))
  tab.type("Team", "Billing")
  tab.type("Normal", "2h")
  expect equation(tab) == "85 + 19 + 0 − 2 = 102"
  expect peaks_shown(tab)[1] == "Most overdue: 13 on Sat 28 Nov, 00:00"
  expect queue_summary(tab).ends_with(": 102 open, 13 overdue, 1 of them waiting on the customer.")
  tab.type("Normal", "8h")
  click_topic(tab, "Payments")
  expect tab.value("Team") == "billing" and equation(tab) == "67 + 17 + 0 − 1 = 83"
}

test "choosing a team's peak shows that many in its queue" with Records = InventedRecords {} {
  set_time_limit(120s)
  tab = open_days(date(2026, 12, 25), date(2026, 12, 27))
  tab.type("Team", "Logistics")
  expect equation(tab) == "51 + 7 + 0 − 2 = 56"
  tab.click("Most open: 57 on Sun 27 Dec, 11:06")
  expect queue_summary(tab).starts_with("The queue on Sun 27 Dec, 11:06: 57 open,")
  expect tab.count(css(".dot")) == 57
  tab.type("Team", "Front desk")
  expect equation(tab) == "21 + 48 + 2 − 4 = 67" and peaks_shown(tab)[1] == "None were overdue"
}

test "an overdue ticket is in its holder's queue, and is still another team's miss"
    with Records = InventedRecords {} {
  set_time_limit(120s)
  tab = open_days(date(2026, 11, 14), date(2026, 11, 15))
  tab.type("Team", "Engineering")
  expect equation(tab) == "48 + 6 + 2 − 10 = 46"
  expect queue_summary(tab).ends_with(": 46 open, 17 overdue, 4 of them waiting on the customer.")
  expect tab.count(css(".dot.is-overdue[data-tip^='#2891 ']")) == 1
  tab.type("Search", "#2891")
  expect becomes_true(1s, () => rows(tab, :late_tickets).size == 1)
  expect rows(tab, :late_tickets)[0].starts_with("#2891 ")
    and rows(tab, :late_tickets)[0].contains("| Front desk |")
}

test "a team that holds all of a topic's tickets has the same sum as all teams"
    with Records = InventedRecords {} {
  set_time_limit(120s)
  tab = open_tab("/")
  click_topic(tab, "Account")
  tab.type("Team", "Front desk")
  tab.click("Whole quarter")
  expect tab.value("Team") == "front_desk" and equation(tab) == "15 + 624 + 51 − 662 = 28"
  expect peaks_shown(tab)
    == ["Most open: 37 on Tue 29 Dec, 05:02", "Most overdue: 4 on Tue 29 Dec, 12:01"]
  tab.type("Team", "All teams")
  expect equation(tab) == "15 + 624 + 51 − 662 = 28"
}

fn other_panels(tab: BrowserTab) -> List<Text> {
  tab.texts(css(".panel:not(.backlog):not(.queue)"))
}

test "choosing a team changes no other panel, and turns back no list"
    with Records = InventedRecords {} {
  set_time_limit(120s)
  tab = open_tab("/")
  tab.click("Next page")
  tab.click("Front desk to Billing")
  tab.click(css(".route-list [aria-label='Next page']"))
  before = other_panels(tab)
  expect before.size == 6
  for team in Team.all {
    tab.type("Team", team.label)
    expect other_panels(tab) == before
  }
}

test "a team with none of a topic's tickets has an empty backlog, and changes no other panel"
    with Records = InventedRecords {} {
  set_time_limit(120s)
  tab = open_tab("/")
  click_topic(tab, "Account")
  before = other_panels(tab)
  tab.type("Team", "Billing")
  expect equation(tab) == "0 + 0 + 0 − 0 = 0"
  expect peaks_shown(tab) == ["None were open", "None were overdue"]
  expect tab.texts(css(".holder > span")) == ["Billing 0"] and tab.count(css(".dot")) == 0
  expect other_panels(tab) == before
}

import test_tabs { BrowserTab, css, open_tab, wait }
import ../records { Records }
import ../testing/helpers { queue_moment }
import ../testing/sample { SampleRecords }
import ./backlog { equation, layers, peaks_shown }

with test_tabs, Records = SampleRecords {}

fn badges(tab: BrowserTab) -> List<Text> { tab.texts(css(":is(.backlog, .ages) .badge")) }

test "the page opens on all teams, and comes back to just that" {
  tab = open_tab("/")
  expect tab.texts(css(".team-picker option"))
    == ["All teams", "Front desk", "Billing", "Engineering", "Logistics"]
  expect tab.value("Team") == "" and badges(tab).is_empty()
  before = tab.screen()
  tab.type("Team", "Billing")
  expect badges(tab) == ["Billing", "Billing"]
  tab.type("Team", "All teams")
  expect tab.screen() == before
}

test "a team's sum shows its transfers, if it had any" {
  tab = open_tab("/")
  for (team, sum) in [
    ("Logistics", "0 + 1 + 0 − 0 = 1"),
    ("Billing", "0 + 1 + 0 + 1 − 0 − 1 = 1"),
    ("Engineering", "0 + 0 + 0 + 1 − 0 − 0 = 1"),
    ("Front desk", "1 + 4 + 1 + 0 − 2 − 2 = 2"),
  ] {
    tab.type("Team", team)
    expect (team, equation(tab)) == (team, sum)
  }

  expect tab.texts(css(".equation dt"))
    == ["Opening", "Arrived", "Reopened", "Transferred in", "Transferred out", "Closed", "Closing"]
  tab.type("First day", "56")
  expect equation(tab) == "0 + 1 + 1 − 0 = 2"
}

test "an overdue ticket goes to its new team's chart and peaks as it's transferred" {
  tab = open_tab("/")

  // Ticket 3 is overdue from 12:01 on Thanksgiving, and moves at 12:30, between these two points.
  (before, after) = ("2026-11-26 12:29", "2026-11-26 12:59")
  tab.type("Team", "Front desk")
  expect layers(tab, before) == [1, 1, 1, 1] and layers(tab, after) == [0, 0, 0, 0]
  expect peaks_shown(tab)
    == ["Most open: 2 on Thu 26 Nov, 10:00", "Most overdue: 1 on Thu 26 Nov, 12:01"]
  tab.type("Team", "Engineering")
  expect layers(tab, before) == [0, 0, 0, 0] and layers(tab, after) == [1, 1, 1, 1]
  expect peaks_shown(tab)
    == ["Most open: 1 on Thu 26 Nov, 12:30", "Most overdue: 1 on Thu 26 Nov, 12:30"]
  expect tab.attribute(css(".curve > svg"), "viewBox") == "0 0 11520 2"
}

test "the queue has only the team's lane, and counts only its tickets" {
  tab = open_tab("/")
  tab.type("Team", "Front desk")
  expect tab.texts(css(".holder > span")) == ["Front desk 2"]
  expect tab.texts(css(".ages header p")) == ["2 open, 0 overdue."]
  expect tab.texts(css(".band b")) == ["1", "0", "0", "0", "1"]
}

test "choosing a team doesn't move the moment, or stop a replay" {
  tab = open_tab("/")
  tab.type("Day", "Thu 26 Nov")
  tab.type("Team", "Billing")
  expect tab.is_visible("The queue on Thu 26 Nov, 23:59")
  tab.click("Replay")
  wait(1s)
  moment = queue_moment(tab)
  tab.focus("Team")
  tab.type("Team", "Logistics")
  expect queue_moment(tab) == moment
  wait(1s)
  expect queue_moment(tab) != moment and tab.is_visible("Pause")
}

test "the keyboard can choose a team" {
  set_time_limit(120s)
  tab = open_tab("/")
  tab.focus(css(".topic:last-child"))
  tab.press("tab")
  for team in Team.all {
    tab.press("down")
    expect badges(tab) == [team.label, team.label] and tab.is_focused("Team")
  }
}

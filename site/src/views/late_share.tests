import test_tabs { BrowserTab, css, open_tab }
import ../records { InventedRecords, Records }
import ../rules/timeline { date }
import ../testing/helpers { click_topic, open_day }
import ../testing/sample { SampleRecords }

with test_tabs, Records = SampleRecords {}

pub fn team_scores(tab: BrowserTab) -> List<Text> { tab.texts(css(".team-scores li")) }

test "a late reply counts against the team that ran out of time, and not the one that sent it" {
  tab = open_tab("/")
  expect tab.texts(css(".headline > *"))
    == ["50.0%", "2 of 4 replies", "42.9% over the whole quarter"]
  expect tab.texts(css(".team-scores small")) == ["1 of 3", "1 of 1", "0 of 0", "0 of 0"]
  expect tab.texts(css(".team-scores b")) == ["33.3%", "100.0%", "–", "–"]
  expect tab.attribute(css(".team-scores li:first-child .share-meter span"), "style")
    == "width: 33.33%;"
  expect tab.has_text(css(".late-share"), "Another team sent 1 of these late replies.")
}

test "a period with no replies has no share" {
  tab = open_tab("/")
  tab.click("Christmas rush")
  expect tab.texts(css(".headline > *")) == ["–", "0 of 0 replies", "42.9% over the whole quarter"]
  expect not tab.has_text(css(".late-share"), "Another team sent")
}

test "a miss is unanswered until the period takes in its reply" {
  tab = open_tab("/")
  expect tab.texts(css(".late-share > .unanswered")) == ["1 unanswered miss, 60.0% with it"]
  expect team_scores(tab)[1] == "Billing 1 of 1 100.0% 1 unanswered miss, 100.0% with it"
  tab.type("Last day", "59")
  expect tab.texts(css(".late-share > .unanswered")) == ["0 unanswered misses"]
  expect team_scores(tab)[1] == "Billing 2 of 2 100.0% 0 unanswered misses"
}

test "the page opens with Black Friday's share and unanswered misses, for each team too"
    with Records = InventedRecords {} {
  set_time_limit(120s)
  tab = open_tab("/")
  expect tab.texts(css(".headline > *"))[..2] == ["28.5%", "137 of 480 replies"]
  expect tab.texts(css(".late-share > .unanswered")) == ["36 unanswered misses, 33.5% with them"]
  expect team_scores(tab) == [
    "Front desk 11 of 119 9.2% 0 unanswered misses",
    "Billing 105 of 183 57.4% 34 unanswered misses, 64.1% with them",
    "Engineering 11 of 105 10.5% 0 unanswered misses",
    "Logistics 10 of 73 13.7% 2 unanswered misses, 16.0% with them",
  ]
}

test "a day's unanswered misses include those that were answered on a later day"
    with Records = InventedRecords {} {
  set_time_limit(120s)
  scores = team_scores(open_day(date(2026, 11, 30)))
  expect scores[1] == "Billing 30 of 62 48.4% 46 unanswered misses, 70.4% with them"
  expect scores[3] == "Logistics 1 of 12 8.3% 5 unanswered misses, 35.3% with them"
}

test "an unanswered miss counts against the team that missed it, and not its holder"
    with Records = InventedRecords {} {
  set_time_limit(120s)
  tab = open_day(date(2026, 11, 26))
  click_topic(tab, "App and firmware")
  expect tab.count(css(".team-engineering .dot[data-tip^='#3418 ']")) == 1
  expect team_scores(tab)[0] == "Front desk 0 of 0 – 1 unanswered miss, 100.0% with it"
  expect team_scores(tab)[2] == "Engineering 0 of 6 0.0% 0 unanswered misses"
}

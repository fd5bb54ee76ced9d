import test_tabs { BrowserTab, css, open_tab }
import ../records { Records }
import ../testing/sample { SampleRecords }

with test_tabs, Records = SampleRecords {}

pub fn team_scores(tab: BrowserTab) -> List<Text> { tab.texts(css(".team-scores li")) }

test "a late reply counts against the team that ran out of time, and not the one that sent it" {
  tab = open_tab("/")
  expect tab.texts(css(".headline > *"))
    == ["50.0%", "2 of 4 replies", "42.9% over the whole quarter"]
  expect tab.texts(css(".team-scores small")) == ["1 of 3", "1 of 1", "0 of 0", "0 of 0"]
  expect tab.texts(css(".team-scores b")) == ["33.3%", "100.0%", "–", "–"]
  expect tab.attribute(css(".team-scores li:first-child .share-meter span"), "style")
    == "width: 33.33%;"
  expect tab.has_text(css(".late-share"), "Another team sent 1 of these late replies.")
}

test "a period with no replies has no share" {
  tab = open_tab("/")
  tab.click("Christmas rush")
  expect tab.texts(css(".headline > *")) == ["–", "0 of 0 replies", "42.9% over the whole quarter"]
  expect not tab.has_text(css(".late-share"), "Another team sent")
}

test "a miss is unanswered until the period takes in its reply" {
  tab = open_tab("/")
  expect tab.texts(css(".late-share > .unanswered")) == ["1 unanswered miss, 60.0% with it"]
  expect team_scores(tab)[1] == "Billing 1 of 1 100.0% 1 unanswered miss, 100.0% with it"
  tab.type("Last day", "59")
  expect tab.texts(css(".late-share > .unanswered")) == ["0 unanswered misses"]
  expect team_scores(tab)[1] == "Billing 2 of 2 100.0% 0 unanswered misses"
}

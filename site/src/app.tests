// The page as a whole, on the invented quarter. Each panel's tests are beside it, in views/.
import test_tabs { becomes_true, css, open_tab }
import ./views/late_share { team_scores }

with test_tabs

test "README.md's example leads from the team that missed most to one ticket's strip" {
  set_time_limit(120s)
  tab = open_tab("/")
  expect tab.texts(css(".late-share header p, .headline strong"))
    == ["Replies sent 25 Nov to 2 Dec", "28.5%"]
  expect team_scores(tab)[1].starts_with("Billing 105 of 183 57.4% 34 unanswered misses")
  tab.click("Filter by Missed by")
  tab.click(css(".late-tickets label", showing: "Billing"))
  tab.press("escape")
  expect becomes_true(1s, () => tab.is_visible("1–10 of 139"))
  tab.click(css(".late-tickets tr:first-child .row-link"))
  expect tab.texts(css("#ticket-title")) == ["#3515 Card declined at checkout"]
  expect tab.texts(css(".party"))[0] == "Front desk ran 4h 21m"
  expect tab.name_of(css(".phase-holiday")).starts_with("Billing had a holiday")
  expect tab.texts(css(".verdict"))[0].starts_with("Time ran out with Billing on Mon 30 Nov, 18:39")
  expect tab.texts(css(".kind b")) == ["Inherited."]
}

test "random use doesn't break the page" {
  set_time_limit(120s)
  open_tab("/").run_random_steps(40)
}

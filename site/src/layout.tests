// The page fits its window, with the long names and large figures of the invented quarter.
import test_tabs { css, open_tab }
import ./records { InventedRecords, Records }

with test_tabs, Records = InventedRecords {}

test "the page and a ticket fit a phone" {
  set_time_limit(120s)
  tab = open_tab("/")
  tab.resize(360, 800)
  tab.click("Whole quarter")
  expect not tab.overflows_horizontally(css("html"))
  tab.click("Front desk to Engineering")
  expect not tab.overflows_horizontally(css("html"))
  expect tab.bounding_boxes(css(".handoffs td")).all(cell => cell.x + cell.width <= 360.0)
  expect 0.0 <= tab.bounding_box(css(".route-list tr:first-child .row-link")).y < 800.0
  tab.click(css(".late-tickets tr:first-child .row-link"))
  expect not tab.overflows_horizontally(css("dialog"))
}

test "a team's choice and its longest sum fit the panel, down to a phone" {
  set_time_limit(120s)
  tab = open_tab("/")
  tab.click("Whole quarter")
  tab.type("Team", "Front desk")
  expect tab.count(css(".equation dt")) == 7
  for width in [992, 640, 360] {
    tab.resize(width, 800)
    panel = tab.bounding_box(css(".backlog"))
    parts = tab.bounding_boxes(css(".backlog :is(select, .badge, dt, .sign)"))
    expect parts.all(it => panel.x <= it.x and it.x + it.width <= panel.x + panel.width)
    expect not tab.overflows_horizontally(css("html"))
  }
}

test "all the late tickets' columns fit a laptop" {
  set_time_limit(120s)
  tab = open_tab("/")
  for width in [1440, 1280, 1024] {
    tab.resize(width, 800)
    panel = tab.bounding_box(css(".late-tickets"))
    last = tab.bounding_box(css(".late-tickets th:last-child"))
    expect last.x + last.width <= panel.x + panel.width
  }
}

// Steps and readings that the page tests share. One that's about a single panel is in that panel's
// own tests.
import test_tabs { BrowserTab, becomes_true, css, open_blank_tab, open_tab }

pub fn open_day(day: Int) -> BrowserTab { open_days(day, day) }

pub fn open_days(first: Int, last: Int) -> BrowserTab {
  tab = open_tab("/")

  // The thumbs can't pass each other, so the first is moved out of the way.
  tab.type("First day", "0")
  tab.type("Last day", "{last}")
  tab.type("First day", "{first}")
  tab
}

pub fn open_on_touch_screen(is_phone: Bool = false) -> BrowserTab {
  tab = open_blank_tab()
  tab.add_touch_screen()
  if is_phone { tab.resize(390, 800) }
  tab.visit("/")
  tab
}

pub fn click_topic(tab: BrowserTab, label: Str) { tab.click(css(".topic", showing: label)) }

pub fn click_dot(tab: BrowserTab, id: Int) { tab.click(css(".dot[data-tip^='#{id} ']")) }

pub fn open_late_ticket(tab: BrowserTab, id: Int) {
  tab.type("Search", "#{id}")
  expect becomes_true(1s, () => rows(tab, :late_tickets).all(row => row.starts_with("#{id} ")))
  tab.click(css(".late-tickets tr:first-child .row-link"))
}

pub table PageTable | selector: Str   | columns: Int {
  late_tickets      | ".late-tickets" | 9
  routes            | ".routes"       | 6
  route_list        | ".route-list"   | 4
}

// The rows on a table's current page, each with bars between its cells.
pub fn rows(tab: BrowserTab, shown: PageTable) -> List<Text> {
  tab.texts(css("{shown.selector} td"))
    .filter(it => not it.is_empty())
    .chunks(shown.columns)
    .map(row => row.join(" | "))
}

// The moment in the queue's heading, such as "Wed 2 Dec, 23:59".
pub fn queue_moment(tab: BrowserTab) -> Text {
  tab.texts(css("#queue-title"))[0].replace("The queue on ", "")
}

// The queue's heading, and the totals beside it.
pub fn queue_summary(tab: BrowserTab) -> Text {
  tab.texts(css(".queue header :is(h2, p)")).join(": ")
}

pub fn number(text: Str) -> Int { text.to_int() else panic("that isn't a whole number") }

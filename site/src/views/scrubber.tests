import test_tabs { css, open_tab }
import ../records { Records }
import ../testing/helpers { queue_moment }
import ../testing/sample { SampleRecords }

with test_tabs, Records = SampleRecords {}

test "dragging on the backlog moves the moment, until the pointer is let go" {
  tab = open_tab("/")
  width = tab.bounding_box(css(".scrubber")).width
  tab.point_at(css(".scrubber"), width * 4.5 / 8.0, 50.0)
  tab.pointer_down()
  expect queue_moment(tab).starts_with("Sun 29 Nov")
  tab.point_at(css(".scrubber"), -20.0, 50.0)
  tab.pointer_up()
  tab.point_at(css(".scrubber"), width / 2.0, 50.0)
  expect queue_moment(tab) == "Wed 25 Nov, 00:00"
}

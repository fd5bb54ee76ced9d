// Seven tickets from the week of Thanksgiving, which are few enough to work out by hand. The page
// opens on Wednesday 25 November to Wednesday 2 December. In UTC, Dublin then works from 08:00 to
// 18:00, Chicago from 15:00 to 23:00, Bengaluru from 04:30 to 13:30 and Melbourne from 20:00 to
// 04:00.
import ../records { Export, Records, to_export }
import ../rules/ticket { story }

pub data SampleRecords {}

pub SampleRecords is Records {
  fn exports(self) -> List<Export> {
    [
      // This is answered on time before the period, and closed within it.
      story(
        :front_desk,
        "2026-11-24 09:00",
        [
          ("2026-11-24 10:00", :replied),
          ("2026-11-25 12:00", :closed),
        ],
        id: 1,
      ),
      // Dublin uses 1h, and Chicago 6h before its holidays and 3h after. That's 2h late.
      story(
        :front_desk,
        "2026-11-25 16:00",
        [
          ("2026-11-25 17:00", :transferred(:billing)),
          ("2026-11-30 18:00", :replied),
          ("2026-12-01 09:00", :closed),
        ],
        id: 2,
        topic: :payments,
      ),
      // Dublin runs out of time at 12:00, after a pause, and Bengaluru replies 1h 30m late.
      story(
        :front_desk,
        "2026-11-26 09:00",
        [
          ("2026-11-26 09:30", :paused),
          ("2026-11-26 10:30", :resumed),
          ("2026-11-26 12:30", :transferred(:engineering)),
          ("2026-11-27 04:30", :replied),
        ],
        id: 3,
        topic: :app,
        priority: :urgent,
      ),
      // Both replies are on time.
      story(
        :front_desk,
        "2026-11-26 10:00",
        [
          ("2026-11-26 11:00", :replied),
          ("2026-11-26 12:00", :closed),
          ("2026-11-30 08:00", :reopened),
          ("2026-11-30 09:00", :replied),
          ("2026-12-03 00:00", :closed),
        ],
        id: 4,
      ),
      // Chicago runs out of time at 19:00 on the period's last day, and replies 5h late on the
      // next.
      story(
        :billing,
        "2026-12-02 12:00",
        [("2026-12-03 16:00", :replied)],
        id: 5,
        topic: :payments,
        priority: :high,
      ),
      // This arrives after Dublin has gone home, and is closed before any time is used.
      story(:front_desk, "2026-12-02 20:00", [("2026-12-03 08:00", :closed)], id: 6),
      // Melbourne's clock is running as the period ends.
      story(
        :logistics,
        "2026-12-02 23:00",
        [("2026-12-03 01:00", :replied)],
        id: 7,
        topic: :deliveries,
      ),
    ].map(to_export)
  }
}

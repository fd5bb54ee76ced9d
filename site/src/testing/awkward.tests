// Three histories that the seven sample tickets leave out. All three are allowed two hours.
import ../records { Export, Records, to_export }
import ../rules/ticket { story }

pub data AwkwardRecords {}

pub AwkwardRecords is Records {
  fn exports(self) -> List<Export> {
    never_answered = story(:engineering, "2027-01-01 04:30", [], id: 1, priority: :urgent)
    dropped = story(
      :front_desk,
      "2026-11-25 09:00",
      [("2026-11-25 12:00", :closed)],
      id: 2,
      priority: :urgent,
    )
    missed_twice = story(
      :front_desk,
      "2026-11-25 09:00",
      [
        ("2026-11-25 11:30", :replied),
        ("2026-11-25 14:00", :transferred(:billing)),
        ("2026-11-25 16:00", :followed_up),
        ("2026-11-25 18:10", :replied),
      ],
      id: 3,
      priority: :urgent,
    )
    [never_answered, dropped, missed_twice].map(to_export)
  }
}

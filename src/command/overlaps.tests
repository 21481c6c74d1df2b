// Shifts of one pattern that overlap.
import server/scenarios
import ../main { expect_refusal }
import ../sample_plans { Pattern, Reader, dates, day_plan }

// A Friday to Monday shift, entered with its first and last dates.
const one_weekend = Pattern {
  from: "2027-04-02",
  through: "2027-04-05",
  start: "17:00",
  end: "08:00",
  ends_days_later: 3,
}

test "a slip in leave is reported ahead of an overlap" with scenarios {
  ana = Reader { name: "Ana", shifts: [one_weekend], leave: [dates("2026-04-10", "2026-04-11")] }
  expect_refusal(
    day_plan("2027-04-05", [ana]),
    "Ana: the `leave` from 2026-04-10 is outside `from` to `through` of all their patterns",
  )
}

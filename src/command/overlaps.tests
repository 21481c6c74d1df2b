// Shifts of one pattern that overlap.
import server/scenarios
import ../main { expect_refusal, expect_report }
import ../sample_plans { Pattern, Reader, daily, dates, day_plan, days, period_plan }

// A Friday to Monday shift, entered with its first and last dates.
const one_weekend = Pattern {
  from: "2027-04-02",
  through: "2027-04-05",
  start: "17:00",
  end: "08:00",
  ends_days_later: 3,
}

fn overlapping(earlier: Str, later: Str) -> Text {
  "Ana: one pattern's shifts that start on {earlier} and {later} overlap. "
    + "`from` and `through` are dates on which shifts start"
}

test "one weekend that's entered with its first and last dates is refused" with scenarios {
  ana = Reader { name: "Ana", shifts: [one_weekend] }
  plan = period_plan("2027-04-06", "2027-04-07", [ana])
  expect_refusal(plan, overlapping("2027-04-02", "2027-04-03"))
}

test "backup hours that overlap by a minute are refused, even far from the period" with scenarios {
  hours = Pattern {
    from: "2027-10-02",
    through: "2027-10-03",
    start: "08:00",
    end: "08:01",
    ends_days_later: 1,
  }

  ana = Reader { name: "Ana", shifts: [days], backup: [hours.with_call_out(15)] }
  expect_refusal(day_plan("2027-04-05", [ana]), overlapping("2027-10-02", "2027-10-03"))
}

// New York's clocks skip from 02:00 to 03:00 on 14 March, so in real time these would only touch.
test "shifts overlap by the plan's times, even if the clocks skip those" with scenarios {
  long_days = Pattern {
    from: "2027-03-13",
    through: "2027-03-14",
    start: "02:10",
    end: "02:50",
    ends_days_later: 1,
  }

  ana = Reader { name: "Ana", shifts: [long_days] }
  expect_refusal(day_plan("2027-03-14", [ana]), overlapping("2027-03-13", "2027-03-14"))
}

test "a shift may touch the next, or overlap a cancelled one or another pattern's" with scenarios {
  around_the_clock = daily("08:00", "08:00")
  handover = daily("07:00", "09:00")
  weeks = Pattern {
    from: "2027-03-29",
    through: "2027-04-12",
    days: ["mon"],
    start: "08:00",
    end: "09:00",
    ends_days_later: 7,
  }

  ana = Reader { name: "Ana", zone: "UTC", shifts: [around_the_clock, handover] }
  ben = Reader { name: "Ben", zone: "UTC", shifts: [weeks.excepting(["2027-04-05"])] }
  expected = """
    Harbor, CT head, stat (20m to read, target 1h)
    covered 8h 40m 1s, fragile 15h 19m 59s, uncovered 0m
    from                       before                     length       cover    depends on
    2027-04-05T08:40:01+00:00  2027-04-06T00:00:00+00:00  15h 19m 59s  fragile  Ana

    """
  expect_report("gaps", day_plan("2027-04-05", [ana, ben], site_zone: "UTC"), 0, expected)
}

test "a slip in leave is reported ahead of an overlap" with scenarios {
  ana = Reader { name: "Ana", shifts: [one_weekend], leave: [dates("2026-04-10", "2026-04-11")] }
  expect_refusal(
    day_plan("2027-04-05", [ana]),
    "Ana: the `leave` from 2026-04-10 is outside `from` to `through` of all their patterns",
  )
}

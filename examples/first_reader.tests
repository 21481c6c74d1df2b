type Minute = Int where 0 <= it < 6 * 24 * 60

// The minutes run from a day before the plan's period to a day after it. The period has 95 hours,
// since the clocks go forward, and Lakeside's begins an hour after Harbor's.
test "every scan gets an answer, whatever the time" (minute: Minute) {
  start = time.parse("2027-03-11T00:00:00-05:00") else panic("a valid time")
  lines = first_readers(time.format(start + 1m * minute))
  is_at_harbor = 24 * 60 <= minute < (24 + 95) * 60
  is_at_lakeside = 25 * 60 <= minute < (25 + 95) * 60
  expect lines.map(line => not line.ends_with("outside the period"))
    == [is_at_harbor, is_at_harbor, is_at_harbor, is_at_lakeside]
}

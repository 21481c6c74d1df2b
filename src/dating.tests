import ./roster { Duty }
import ./samples { head_scan, hour, hours, north, on_duty }

// A reading takes two hours.
fn need(arrivals: List<Span>, target_hours: Int) -> Need {
  Need { scan: head_scan(reading: 2 * hour, target: target_hours * hour), arrivals }
}

fn at(arrival_hour: Int) -> Span {
  arrival: Instant = arrival_hour * hour
  Span { from: arrival, until: arrival + 1 }
}

// The days of January on which the approval begins and ends.
fn days_for(needs: [Need], duties: List<Duty>, approved: List<Span> = []) -> (Int, Int) {
  dates = dates_for(needs, on_duty(duties, approved), north(hours(0, 72)))
  (dates.from.day_number() + 1, dates.through.day_number() + 1)
}

const always: List<Duty> = [Duty { shifts: [hours(0, 999)] }]

test "a reading that ends at midnight doesn't need the next date, nor one that starts then the last" {
  expect days_for([need([at(22)], 2)], always) == (1, 1)
  expect days_for([need([at(23)], 2)], always) == (1, 2)
  expect days_for([need([at(23)], 3)], always) == (2, 2)
}

test "a scan that can wait shares the dates of a later one" {
  expect days_for([need([at(1), at(49)], 100)], always) == (3, 3)
  expect days_for([need([at(1)], 2), need([at(49)], 100)], always) == (1, 3)
}

test "the dates can lie long after the period" {
  expect days_for([need([at(1)], 999)], [Duty { shifts: [hours(720, 730)] }]) == (31, 31)
}

test "a reading may cross from or into an approval that the reader has" {
  expect days_for([need([at(23)], 2)], always, approved: [hours(0, 24)]) == (2, 2)
  expect days_for([need([at(23)], 2)], always, approved: [hours(24, 48)]) == (1, 1)
}

test "one approval spans an approval that the reader has" {
  expect days_for([need([at(1), at(49)], 2)], always, approved: [hours(24, 48)]) == (1, 3)
}

test "a later scan can need an earlier date than the first scan does" {
  // The call-out is short enough for the scan at 01:00 to be read on the 2nd, but not the one at
  // 09:00.
  duties: List<Duty> = [
    Duty { shifts: [hours(9, 12)] },
    Duty { role: :backup(24 * hour), shifts: [hours(0, 28)] },
    Duty { shifts: [hours(60, 70)] },
  ]
  expect days_for([need([at(1), at(60)], 30)], duties) == (2, 3)
  expect days_for([need([at(1), at(9), at(60)], 30)], duties) == (1, 3)
}

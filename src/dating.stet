// Finds the dates that a further approval needs, for a reader to meet some arrivals' targets.
import time { Date }
import ./plan { Site }
import ./roster { Reader, Scan }
import ./rota
import ./spans { Span }

// Arrivals of one scan, in order, that the reader could meet if approved at all times.
pub data Need { scan: Scan, arrivals: List<Span> }

// Both are included, and are on the site's clock.
pub data Dates { from: Date, through: Date }

// The earliest `through` that meets the needs, and given that, the latest `from`.
//
// Dates are tried, and not worked out from the first and last arrivals. With a slower call-out on a
// later duty, a scan in the middle can need an earlier reading than the first scan does.
pub fn dates_for(needs: [Need], reader: Reader, site: Site) -> Dates {
  widest = widest_dates(needs, site)
  through = furthest_date(widest.through, widest.from, date => {
    Dates { ..widest, through: date }.meet(needs, reader, site)
  })

  from = furthest_date(widest.from, through, date => {
    Dates { from: date, through }.meet(needs, reader, site)
  })

  Dates { from, through }
}

// Whether an approval with these dates is enough, together with those that the reader has.
fn Dates.meet(self, needs: [Need], reader: Reader, site: Site) -> Bool {
  valid = rota.whole_days(@from, @through, site.clock) else return false
  approved = reader.with_approval(site.name, valid)
  needs.all(need => {
    spans.difference(need.arrivals, approved.timely_arrivals(need.scan, site.period)).is_empty()
  })
}

// Dates that hold every reading that could be in time.
fn widest_dates(needs: [Need], site: Site) -> Dates {
  var last_target: Int = site.period.until
  for need in needs {
    last_target = max(last_target, site.period.until + need.scan.timing.target)
  }

  Dates {
    from: calendar_date(site.period.from - rota.max_offset_days * spans.day),
    through: calendar_date(last_target + rota.max_offset_days * spans.day),
  }
}

// The date in UTC, or the nearest that the calendar has.
fn calendar_date(instant: Int) -> Date {
  within = instant.clamp(time.min_millis / 1000, time.max_millis / 1000)
  Date.from_day_number(within.floor_div(spans.day))
}

// Searches by halves for the last date that will do, from `start`, which does, as far as `limit`.
fn furthest_date(start: Date, limit: Date, will_do: fn(Date) -> Bool) -> Date {
  var good = start
  var bad = limit.day_number() + if start < limit { 1 } else { -1 }
  while (bad - good.day_number()).abs() > 1 {
    middle = Date.from_day_number((good.day_number() + bad) / 2)
    if will_do(middle) { good = middle } else { bad = middle.day_number() }
  }

  good
}

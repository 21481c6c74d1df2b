// Finds the dates that a further approval needs, for a reader to meet some arrivals' targets.
import time { Date }
import ./calendar { Dates }
import ./roster { Reader, Scan }
import ./rota
import ./sites { Site }
import ./spans { Instant, Span }

// Arrivals of one scan, in order, that the reader could meet if approved at all times.
pub data Need { scan: Scan, arrivals: List<Span> }

pub spec fn Need.is_met(self, added: Span, reader: Reader) -> Bool {
  every arrival: Instant {
    if spans.is_in_any(@arrivals, arrival) { reader.would_meet(added, @scan, arrival) }
  }
}

pub spec fn are_at(needs: [Need], site: Site) -> Bool {
  every need in needs {
    need.scan.site == site.name
      and spans.are_in_order(need.arrivals)
      and spans.are_within(need.arrivals, site.period)
  }
}

pub spec fn suffice(dates: Dates, needs: [Need], reader: Reader, site: Site) -> Bool {
  opaque
  dates.valid_at(site) is some(valid) and every need in needs { need.is_met(valid, reader) }
}

// The earliest `through` that meets the needs, and given that, the latest `from`.
//
// Dates are tried, and not worked out from the first and last arrivals. With a slower call-out on a
// later duty, a scan in the middle can need an earlier reading than the first scan does.
pub fn dates_for(needs: [Need], reader: Reader, site: Site) -> Dates {
  proved require are_at(needs, site)
  proved require every need in needs { need.is_met(spans.all_time, reader) }
  claim suffice(result, needs, reader, site)

  widest = widest_dates(needs, site)
  prove suffice(widest, needs, reader, site)
  through = furthest_date(widest.through, widest.from, date => {
    are_enough(Dates { ..widest, through: date }, needs, reader, site)
  })

  from = furthest_date(widest.from, through, date => {
    are_enough(Dates { from: date, through }, needs, reader, site)
  })

  Dates { from, through }
}

// Whether an approval with these dates is enough, together with those that the reader has.
fn are_enough(dates: Dates, needs: [Need], reader: Reader, site: Site) -> Bool {
  proved require are_at(needs, site)
  claim if result { suffice(dates, needs, reader, site) }

  valid = dates.valid_at(site) else return false
  approved = reader.with_approval(site.name, valid)
  needs.all(need => {
    spans.difference(need.arrivals, approved.timely_arrivals(need.scan, site.period)).is_empty()
  })
}

// Dates that hold every reading that could be in time.
fn widest_dates(needs: [Need], site: Site) -> Dates {
  claim result.valid_at(site) is some(valid)
    and valid.from <= site.period.from
    and every need in needs { site.period.until + need.scan.timing.target <= valid.until }

  var last_target: Int = site.period.until
  for at, need in needs {
    invariant every done in needs[..at] {
      site.period.until + done.scan.timing.target <= last_target
    }

    last_target = max(last_target, site.period.until + need.scan.timing.target)
  }

  widest = Dates {
    from: calendar_date(site.period.from - rota.max_offset_days * spans.day),
    through: calendar_date(last_target + rota.max_offset_days * spans.day),
  }

  // A plan is refused unless this holds, but a caller can build a Site of their own.
  if widest.valid_at(site) is some(valid)
      and valid.from <= site.period.from
      and last_target <= valid.until {
    return widest
  }

  panic("the period and its targets lie inside the years 0 to 9999")
}

// The date in UTC, or the nearest that the calendar has.
fn calendar_date(instant: Int) -> Date {
  within = instant.clamp(time.min_millis / 1000, time.max_millis / 1000)
  Date.from_day_number(within.floor_div(spans.day))
}

// Searches by halves for the last date that will do, from `start`, which does, as far as `limit`.
fn furthest_date(start: Date, limit: Date, will_do: fn(Date) -> Bool) -> Date {
  var good = start
  var bad = limit.day_number() + if start < limit { 1 } else { -1 }
  while (bad - good.day_number()).abs() > 1 {
    invariant if start < limit {
      start.day_number() <= good.day_number() < bad <= limit.day_number() + 1
    } else {
      limit.day_number() - 1 <= bad < good.day_number() <= start.day_number()
    }

    middle = Date.from_day_number((good.day_number() + bad) / 2)
    if will_do(middle) { good = middle } else { bad = middle.day_number() }
  }

  good
}

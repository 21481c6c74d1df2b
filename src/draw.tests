// Draws plans and their parts at random, for tests. Dates lie close together, so that they often
// meet.
import format { Flat }
import random { Rng }
import time { Date, TimeOfDay }
import ./calendar { Dates }
import ./clock_model
import ./plan_model { Approval, Duty, Group, Kind, Person, Site, Urgency }
import ./rota { Pattern, Weekday }

pub fn date_near(edit rng: Rng, date: Date, earliest: Int, latest: Int) -> Date {
  Date.from_day_number(date.day_number() + rng.between(earliest, latest))
}

// A time on a quarter of an hour. Half of them are from 23:00 to 04:00, when clocks change.
fn time_of_day(edit rng: Rng) -> TimeOfDay {
  quarters = if rng.chance(0.5) { rng.between(-4, 16).floor_mod(96) } else { rng.below(96) }
  TimeOfDay.from_ms_since_midnight(quarters * 15 * 60 * 1000)
}

pub fn pattern_near(edit rng: Rng, date: Date) -> Pattern {
  from = date_near(edit rng, date, -6, 1)
  start = time_of_day(edit rng)
  end = time_of_day(edit rng)
  fewest_days = if start < end { 0 } else { 1 }
  Pattern {
    from,
    through: date_near(edit rng, from, 0, 14),
    days: if rng.chance(0.3) { rng.sample(Weekday.all, 4) } else { none },
    except: List.filled_by(rng.below(3), _ => date_near(edit rng, date, -3, 3)),
    start,
    end,
    ends_days_later: if rng.chance(0.3) { u32(rng.between(fewest_days, 4)) } else { none },
  }
}

// Half of the time there's none.
pub fn leave_near(edit rng: Rng, date: Date) -> List<Dates> {
  if rng.chance(0.5) { return [] }
  List.filled_by(rng.between(1, 3), _ => {
    from = date_near(edit rng, date, -6, 4)
    Dates { from, through: date_near(edit rng, from, 0, 3) }
  })
}

const zones: List<Text> = [
  "Pacific/Pago_Pago", "America/Los_Angeles", "America/New_York", "America/Havana", "Europe/London",
  "Asia/Kathmandu", "Australia/Lord_Howe", "Pacific/Kiritimati",
]

// The clocks change in some of those zones on each of these dates.
const changes: List<Text> = ["2027-03-14", "2027-03-28", "2027-04-04", "2027-10-31", "2027-11-07"]

const kind_names: List<Text> = ["CT", "MRI"]
const specialties: List<Text> = ["neuro", "chest"]
const urgency_names: List<Text> = ["stat", "routine"]

pub fn one_of<T: Copy>(edit rng: Rng, items: [T]) -> T { items[rng.below(items.size)] }

// Usually there's no limit.
fn limit(edit rng: Rng, names: [Text]) -> List<Text>? {
  count = rng.between(1, max(names.size - 1, 1))
  if rng.chance(0.3) { rng.sample(names, count) } else { none }
}

fn kind(edit rng: Rng, name: Str) -> Kind {
  urgencies = urgency_names.map(urgency => Urgency {
    name: urgency,
    reading_minutes: one_of(edit rng, [15, 30, 90]),
    target_minutes: one_of(edit rng, [30, 90, 240, 1440, 2880]),
  })

  Kind { name, specialty: one_of(edit rng, specialties), urgencies }
}

// An approval that expires near the date. Its renewal may overlap it, follow it or come late.
fn approvals(edit rng: Rng, site: Str, date: Date) -> List<Approval> {
  if rng.chance(0.1) { return [] }
  expiry = date_near(edit rng, date, -1, 3)
  first = Approval { site, from: date_near(edit rng, expiry, -9, 0), through: expiry }
  if rng.chance(0.3) { return [first] }
  renewed = date_near(edit rng, expiry, 0, 2)
  rng.sample(
    [first, Approval { site, from: renewed, through: date_near(edit rng, renewed, 0, 9) }],
    2,
  )
}

fn duty(edit rng: Rng, sites: [Text], date: Date, is_backup: Bool) -> Duty {
  Duty {
    pattern: Flat { value: pattern_near(edit rng, date) },
    sites: limit(edit rng, sites),
    urgencies: limit(edit rng, urgency_names),
    call_out_minutes: if is_backup { one_of(edit rng, [0, 15, 60]) } else { none },
  }
}

fn person(edit rng: Rng, name: Str, sites: [Text], date: Date) -> Person {
  Person {
    name,
    zone: one_of(edit rng, zones),
    specialties: limit(edit rng, specialties) else specialties,
    approvals: sites.flat_map(site => approvals(edit rng, site, date)),
    shifts: List.filled_by(rng.below(3), _ => duty(edit rng, sites, date, is_backup: false)),
    backup: List.filled_by(rng.below(3), _ => duty(edit rng, sites, date, is_backup: true)),
    leave: leave_near(edit rng, date),
  }
}

// A plan for a day or two, near a change of the clocks. Its days off may have slips, and its
// shifts may overlap.
pub fn unchecked_group(edit rng: Rng) -> Group {
  date = Date.parse(one_of(edit rng, changes)) else panic("a valid date")
  from = date_near(edit rng, date, -1, 0)
  sites = List.filled_by(rng.between(1, 3), i => "Site{i}")
  Group {
    period: Dates { from, through: date_near(edit rng, from, 0, 1) },
    look_ahead_days: if rng.chance(0.7) { rng.below(2) } else { none },
    sites: sites.map(name => Site {
      name,
      zone: one_of(edit rng, zones),
      scans: limit(edit rng, kind_names),
    }),
    scans: kind_names.map(name => kind(edit rng, name)),
    readers: List.filled_by(rng.below(5), i => person(edit rng, "Reader{i}", sites, date)),
  }
}

// The same, without the dates for which it would be refused.
pub fn group(edit rng: Rng) -> Group { without_overlaps(without_slips(unchecked_group(edit rng))) }

// Drops the `except` dates and the leave for which a plan would be refused.
pub fn without_slips(take drawn: Group) -> Group {
  for edit reader in drawn.readers {
    loop {
      while reader.bad_leave().first() is some(bad) { reader.leave.retain(dates => dates != bad) }
      slip = reader.slips().first() else break
      for edit shift in reader.shifts { shift.pattern.value.except.retain(date => date != slip) }
      for edit backup in reader.backup { backup.pattern.value.except.retain(date => date != slip) }
    }
  }

  drawn
}

// Drops weekdays from each pattern, until none of its shifts overlap.
pub fn without_overlaps(take drawn: Group) -> Group {
  for edit reader in drawn.readers {
    for edit shift in reader.shifts { thin_out(edit shift.pattern.value, reader.leave) }
    for edit backup in reader.backup { thin_out(edit backup.pattern.value, reader.leave) }
  }

  drawn
}

fn thin_out(edit pattern: Pattern, leave: [Dates]) {
  while clock_model.overlaps(clock_model.with_leave(pattern, leave)).first() is some((_, later)) {
    days: [Weekday] = pattern.days else Weekday.all
    pattern.days = days.filter(day => Int(day) + 1 != later.weekday())
  }
}

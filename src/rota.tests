import random
import tzdata
import ./calendar { whole_days }
import ./clock_model { clock }
import ./draw

fn date(text: Str) -> Date { Date.parse(text) else panic("a valid date") }

fn dates_of(from: Str, through: Str) -> Dates { Dates { from: date(from), through: date(through) } }

fn daily(from: Str, through: Str, start: Str, end: Str) -> Pattern {
  Pattern {
    from: date(from),
    through: date(through),
    start: TimeOfDay.parse(start) else panic("a valid time"),
    end: TimeOfDay.parse(end) else panic("a valid time"),
  }
}

fn in_utc(span: Span) -> Text {
  [span.from, span.until].map(at => zone.format("%m-%d %R", Moment.from_seconds(at))).join(" to ")
}

fn worked(
  pattern: Pattern,
  place: Str,
  from: Str = "2027-01-01",
  through: Str = "2027-12-31",
  leave: [Dates] = [],
) -> List<Text> {
  wanted = whole_days(dates_of(from, through), clock("UTC")) else panic("dates in order")
  Rota(pattern, DateSet(leave)).shifts(clock(place), wanted).map(shift => in_utc(shift))
}

test "weekdays and exceptions go by the local date on which a shift starts" {
  mornings = daily("2027-03-01", "2027-03-09", "07:00", "15:00")
  pattern = Pattern { ..mornings, days: [:mon, :sun], except: [date("2027-03-08")] }
  expect worked(pattern, "Australia/Sydney")
    == ["02-28 20:00 to 03-01 04:00", "03-06 20:00 to 03-07 04:00"]
}

test "a night shift is shorter in spring, and longer in autumn" {
  expect worked(daily("2027-03-13", "2027-03-13", "22:00", "06:00"), "America/New_York")
    == ["03-14 03:00 to 03-14 10:00"]
  expect worked(daily("2027-11-06", "2027-11-06", "22:00", "06:00"), "America/New_York")
    == ["11-07 02:00 to 11-07 11:00"]
}

test "a time that comes twice gives the shorter shift" {
  expect worked(daily("2027-10-31", "2027-10-31", "01:30", "09:00"), "Europe/London")
    == ["10-31 01:30 to 10-31 09:00"]
  expect worked(daily("2027-10-30", "2027-10-30", "18:00", "01:30"), "Europe/London")
    == ["10-30 17:00 to 10-31 00:30"]
}

test "a time that's skipped comes when the clocks jump" {
  expect worked(
    daily("2027-03-28", "2027-03-28", each("01:00", "01:59:59"), "09:00"),
    "Europe/London",
  ) == ["03-28 01:00 to 03-28 08:00"]
  expect worked(daily("2027-03-28", "2027-03-28", "01:10", "01:50"), "Europe/London").is_empty()
}

test "a shift that ends at its starting time lasts a day" {
  expect worked(daily("2027-05-01", "2027-05-01", "08:00", "08:00"), "Asia/Kolkata")
    == ["05-01 02:30 to 05-02 02:30"]
}

test "a long shift is found days after it began" {
  weekend = Pattern {
    ..daily("2027-01-01", "2027-12-31", "17:00", "08:00"),
    days: [:fri],
    ends_days_later: 3,
  }

  expect worked(weekend, "UTC", "2027-03-08", "2027-03-08") == ["03-05 17:00 to 03-08 08:00"]
}

test "a shift is found even if it began long before the margin for offsets" {
  month = Pattern { ..daily("2027-02-01", "2027-02-01", "17:00", "08:00"), ends_days_later: 28 }
  expect worked(month, "UTC", "2027-03-01", "2027-03-01") == ["02-01 17:00 to 03-01 08:00"]
}

test "an endless pattern gives the wanted shifts, on both sides of the date line" {
  always_on = daily("0000-01-01", "9999-12-31", "13:30", "13:30")
  expect worked(always_on, "Pacific/Kiritimati", "2027-03-08", "2027-03-08")
    == ["03-07 23:30 to 03-08 23:30", "03-08 23:30 to 03-09 00:00"]
  expect worked(always_on, "Pacific/Pago_Pago", "2027-03-08", "2027-03-08")
    == ["03-07 00:30 to 03-08 00:30", "03-08 00:30 to 03-09 00:00"]
}

test "the last shift ends with the calendar" {
  expect worked(
    daily("9999-12-31", "9999-12-31", "22:00", "06:00"),
    "Asia/Tokyo",
    "9999-12-31",
    "9999-12-31",
  ) == ["12-31 13:00 to 12-31 15:00"]
}

test "whole days run from one local midnight to another" {
  day = whole_days(dates_of("2027-03-14", "2027-03-14"), clock("America/New_York"))
  expect day.map(span => in_utc(span)) == "03-14 05:00 to 03-15 04:00"
  expect whole_days(dates_of("2011-12-30", "2011-12-30"), clock("Pacific/Apia")) is none
}

test "a shift that starts and ends in the repeated hour is left out" {
  expect worked(daily("2027-10-31", "2027-10-31", "01:10", "01:50"), "Europe/London").is_empty()
}

test "a day off is found in the middle of a shift just when the model finds one, in a small world" {
  dates = date("2027-01-14").through(date("2027-01-19"))
  base = daily("2027-01-15", "2027-01-17", "17:00", each("00:00", "17:00", "23:59:59"))
  days: List<Weekday>? = each(none, [], [:fri], [:thu, :sat, :mon])
  for days_later in 1..=4 {
    for chosen in 0..1 << dates.size {
      var pattern = Pattern { ..base, days, ends_days_later: u32(days_later) }
      for at, day_off in reverse dates {
        if ((chosen >> at) & 1) == 1 { pattern.except += [day_off, day_off] }
      }

      expect Rota(pattern, DateSet([])).worked_day_off().map(found => found.date)
        == pattern.except.filter(day_off => clock_model.is_mid_shift(day_off, pattern)).min()
    }
  }
}

test "leave is found in the middle of a shift just when the model finds it, in a small world" {
  dates = date("2027-01-14").through(date("2027-01-19"))
  ranges = dates.flat_map(from => from.through(dates[5]).map(through => Dates { from, through }))
  days: List<Weekday>? = each(none, [:fri], [:thu, :sat, :mon])
  pattern = Pattern {
    ..daily("2027-01-15", "2027-01-17", "17:00", "08:00"),
    days,
    except: [dates[each(0..4)]],
    ends_days_later: u32(each(1..5)),
  }

  for one in ranges {
    for another in ranges {
      typed_out = clock_model.with_leave(pattern, [one, another])
      expect Rota(pattern, DateSet([one, another])).worked_day_off().map(found => found.date)
        == typed_out.except.filter(day_off => clock_model.is_mid_shift(day_off, typed_out)).min()
    }
  }
}

test "a day off is found in a shift that outlasts the calendar" {
  endless = Pattern {
    ..daily("0000-01-01", "0000-01-01", "17:00", "08:00"),
    except: [date("9999-12-31")],
    ends_days_later: 4_294_967_295,
  }

  expect Rota(endless, DateSet([])).worked_day_off()
    == WorkedDayOff { date: date("9999-12-31"), shift_start: endless.from }
}

test "the first overlap is the model's, for any weekdays and length of shift" {
  base = daily("2027-01-15", "2027-02-04", "08:00", each("07:59:59", "08:00", "08:00:01"))
  for days_later in 1..=9 {
    for chosen in 0..1 << 7 {
      days = Weekday.all.filter(day => ((chosen >> Int(day)) & 1) == 1)
      expect_model_overlap(Pattern { ..base, days, ends_days_later: u32(days_later) }, [])
    }
  }
}

test "the first overlap is the model's, for any days off in a small world" {
  dates = date("2027-01-14").through(date("2027-01-20"))
  ranges = dates.flat_map(from => from.through(dates[6]).map(through => Dates { from, through }))
  days: List<Weekday>? = each(none, [:fri, :sat, :tue])
  pattern = Pattern {
    ..daily("2027-01-15", "2027-01-19", "17:00", "08:00"),
    days,
    except: [dates[each(0..4)]],
    ends_days_later: u32(each(2..6)),
  }

  for one in ranges {
    for another in ranges { expect_model_overlap(pattern, [one, another]) }
  }
}

fn expect_model_overlap(pattern: Pattern, leave: [Dates]) {
  expect Rota(pattern, DateSet(leave)).first_overlap().map(found => (found.earlier, found.later))
    == clock_model.overlaps(clock_model.with_leave(pattern, leave)).first()
}

test "an overlap is found across leave that takes all the rest of the calendar" {
  endless = Pattern {
    ..daily("0000-01-01", "9999-12-31", "17:00", "08:00"),
    ends_days_later: 4_294_967_295,
  }

  expect Rota(endless, DateSet([dates_of("0000-01-02", "9999-12-30")])).first_overlap()
    == Overlap { earlier: endless.from, later: endless.through }
  expect Rota(endless, DateSet([dates_of("0000-01-01", "9999-12-30")])).first_overlap() is none
}

// Nuuk's clocks go from 23:00 on 27 March to 00:00 on the 28th, which is 01:00 in UTC.
test "a shift's ending date is the one in the plan, even if the clocks skip its end" {
  pattern = Pattern {
    ..daily("2027-03-26", "2027-03-26", "23:30", "23:30"),
    except: [date("2027-03-27")],
  }

  expect Rota(pattern, DateSet([])).worked_day_off() is none
  expect worked(pattern, "America/Nuuk") == ["03-27 01:30 to 03-28 01:00"]
}

test "leave goes by a shift's starting date in the plan, even if the clocks skip its start" {
  night = daily("2027-03-27", "2027-03-27", "23:30", "06:00")
  expect worked(night, "America/Nuuk", leave: [dates_of("2027-03-27", "2027-03-27")]).is_empty()
  expect worked(night, "America/Nuuk", leave: [dates_of("2027-03-28", "2027-03-28")])
    == ["03-28 01:00 to 03-28 07:00"]
}

table ClockChange    | place: Str            | date: Str    | jump_minutes: Int {
  forward            | "America/New_York"    | "2027-03-14" | 60
  back               | "Europe/London"       | "2027-10-31" | -60
  half_hour_forward  | "Australia/Lord_Howe" | "2027-10-03" | 30
  half_hour_back     | "Australia/Lord_Howe" | "2027-04-04" | -30
  two_hours_back     | "Antarctica/Troll"    | "2027-10-31" | -120
  midnight_skipped   | "America/Havana"      | "2026-03-08" | 60
  midnight_twice     | "America/Havana"      | "2027-11-07" | -60
  back_from_midnight | "America/Santiago"    | "2027-04-04" | -60
  day_skipped        | "Pacific/Apia"        | "2011-12-30" | 1440
  none_far_east      | "Pacific/Kiritimati"  | "2028-02-29" | 0
  none_far_west      | "Etc/GMT+12"          | "1969-12-31" | 0
}

// Newer zone data can move a change, and the tests below would then pass without meeting it.
test "each kind of change happens near its date" {
  change = each(ClockChange.all)
  place = clock(change.place)
  midnight = date(change.date).start_of_day()
  expect place.offset_at(midnight + 24h).seconds - place.offset_at(midnight - 24h).seconds
    == change.jump_minutes * 60
}

// Draws a pattern, leave and a wanted span around `near`, and compares them with the model.
fn expect_model_shifts(edit rng: random.Rng, place: Zone, near: Date) {
  var pattern = draw.pattern_near(edit rng, near)
  if rng.chance(0.2) {
    pattern.end = pattern.end.plus(Duration.from_seconds(rng.below(900)))
  }

  leave = draw.leave_near(edit rng, near)
  all = clock_model.all_shifts(clock_model.with_leave(pattern, leave), place)

  // The wanted span often begins or ends within a second of where a shift does.
  midnight = near.start_of_day().seconds()
  edges = all.flat_map(shift => [shift.from, shift.until]).map(at => at + rng.between(-1, 1))
    + List.filled_by(4, _ => midnight + rng.between(-20 * spans.day, 20 * spans.day))
  for _ in 0..5 {
    ends = rng.sample(edges, 2).sorted()
    wanted = spans.between(ends[0], ends[1]) else continue
    expect Rota(pattern, DateSet(leave)).shifts(place, wanted)
      == all
        .filter(shift => shift.from < wanted.until and wanted.from < shift.until)
        .map(shift => Span { ..shift, until: min(shift.until, wanted.until) })
  }
}

fn expect_model_days(place: Zone, near: Date) {
  dates = List.filled_by(3, i => Date.from_day_number(near.day_number() - 1 + i))
  for at, from in dates {
    for through in dates[at..] {
      expect whole_days(Dates { from, through }, place)
        == spans.between(clock_model.start_of(from, place), clock_model.end_of(through, place))
    }
  }
}

test "a pattern gives all of its shifts and no others" (seed: Int) {
  var rng = random.new(seed)
  for change in ClockChange.all {
    expect_model_shifts(edit rng, clock(change.place), date(change.date))
  }
}

test "whole days follow the clock through each kind of change" {
  change = each(ClockChange.all)
  expect_model_days(clock(change.place), date(change.date))
}

test "shifts and whole days follow every zone through its changes in 2027" {
  var rng = random.new(1)
  for name in tzdata.names() {
    place = clock(name)
    var at = date("2027-01-01").start_of_day()
    while time.date(at).year == 2027 {
      expect_model_shifts(edit rng, place, time.date(at))
      expect_model_days(place, time.date(at))
      at = place.next_change(at) else break
    }
  }
}

// The proofs leave this out, and `instants_of` would panic if a zone had no such jump.
test "every time that any zone skips, up to 2040, comes at its jump" {
  utc = Zone.new_utc()
  for name in tzdata.names() {
    place = clock(name)
    var at = date("2041-01-01").start_of_day()
    while place.previous_change(at) is some(jump) {
      was = place.offset_at(jump - 1s).seconds
      now = place.offset_at(jump).seconds
      at = jump
      if now <= was { continue }
      for offset in [was, now - 1] {
        skipped = utc.to_local(jump + Duration.from_seconds(offset))
        expect instants_of(skipped, place)
          == Instants { earliest: jump.seconds(), latest: jump.seconds() }
      }
    }
  }
}

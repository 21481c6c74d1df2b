// A slow model of local time, for tests. It only ever reads a clock, a quarter of an hour at a
// time, and never asks a zone when a local time comes. Since December 2011, every zone's offsets
// and changes have been on a quarter of an hour.
//
// A "face" is what a clock shows, in seconds since it showed the start of 1970.
import time { Date, TimeOfDay }
import tzdata
import zone { Zone }
import ./calendar { Dates }
import ./rota { Pattern }
import ./spans { Span }

pub const quarter = 15 * 60
pub const day = 86_400

pub fn clock(name: Str) -> Zone { tzdata.load(name) else panic("a known zone") }

fn face_at(place: Zone, instant: Int) -> Int {
  instant + place.offset_at(Moment.from_seconds(instant)).seconds
}

fn face_of(date: Date, shown: TimeOfDay) -> Int {
  date.day_number() * day + shown.ms_since_midnight() / 1000
}

fn date_of(face: Int) -> Date { Date.from_day_number(face.floor_div(day)) }

// The first instant at which the clock has reached `face`.
fn first_reaches(place: Zone, face: Int) -> Int {
  var at = face.floor_div(quarter) * quarter - day
  while face_at(place, at) + quarter <= face { at += quarter }
  at + max(face - face_at(place, at), 0)
}

// The last instant at which the clock shows `face`, or jumps over it.
fn last_reaches(place: Zone, face: Int) -> Int {
  var at = face.floor_div(quarter) * quarter + day
  while face_at(place, at) > face { at -= quarter }
  at + min(face - face_at(place, at), quarter)
}

pub fn start_of(date: Date, place: Zone) -> Int { first_reaches(place, date.day_number() * day) }

pub fn end_of(date: Date, place: Zone) -> Int {
  first_reaches(place, (date.day_number() + 1) * day)
}

// The pattern, with every date of the leave typed into its `except`.
pub fn with_leave(pattern: Pattern, leave: [Dates]) -> Pattern {
  away = leave.flat_map(dates => dates.from.through(dates.through))
  Pattern { ..pattern, except: pattern.except + away }
}

// The faces at which each of the pattern's shifts starts and ends, in order.
fn shift_faces(pattern: Pattern) -> List<(Int, Int)> {
  var faces = List<(Int, Int)>()
  for date in pattern.from.through(pattern.through) {
    weekday = zone.format("%a", date.start_of_day()).lower_ascii()
    if pattern.days is some(days) and not days.any(named => named.name == weekday) { continue }
    if pattern.except.has(date) { continue }

    start = face_of(date, pattern.start)
    var end = face_of(date, pattern.end) + Int(pattern.ends_days_later else 0) * day
    if end <= start { end += day }
    faces.push((start, end))
  }

  faces
}

// Every shift that the pattern has, uncut and in order.
pub fn all_shifts(pattern: Pattern, place: Zone) -> List<Span> {
  var shifts = List<Span>()
  for (start, end) in shift_faces(pattern) {
    from = last_reaches(place, start)
    until = first_reaches(place, end)
    if from < until { shifts.push(Span { from, until }) }
  }

  shifts
}

// Whether the date is after the starting date of a shift, and before its ending date.
pub fn is_mid_shift(date: Date, pattern: Pattern) -> Bool {
  shift_faces(pattern)
    .any(((start, end)) => start.floor_div(day) < date.day_number() < end.floor_div(day))
}

// The starting dates of every two shifts of which the later starts before the earlier ends.
pub fn overlaps(pattern: Pattern) -> List<(Date, Date)> {
  faces = shift_faces(pattern)
  var pairs = List<(Date, Date)>()
  for at, (start, end) in faces {
    for (later, _) in faces[at + 1..] {
      if later < end { pairs.push((date_of(start), date_of(later))) }
    }
  }

  pairs
}

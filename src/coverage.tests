// Compares the library with a model that tries every reader, at every start, for every arrival.
import ./roster { Approval, Duty }
import ./samples { head_scan }

// A small world, so that shifts, approvals and targets often touch or tie.
type Tick = Int where 0 <= it <= 16
type Length = Int where 1 <= it <= 12
type Short = Int where 1 <= it <= 4
data Hours { from: Tick, length: Length }
data Shift { hours: Hours, call_out: Tick?, is_elsewhere: Bool }
type Shifts = List<Shift> where it.size <= 4
data Person { shifts: Shifts, lapses: List<Tick>, is_unqualified: Bool }
type People = List<Person> where it.size <= 5

const end_of_time = 30

fn Hours.span(self) -> Span { Span { from: @from, until: @from + @length } }

// Each second has an approval of its own, so every reading crosses renewals.
fn Person.reader(self) -> Reader {
  Reader {
    name: "someone",
    specialties: [if @is_unqualified { "chest" } else { "neuro" }],
    approvals: List.filled_by(end_of_time, time => Approval {
      site: if @lapses.any(lapse => lapse == time) { "South" } else { "North" },
      valid: Span { from: time, until: time + 1 },
    }),
    duties: @shifts.map(shift => Duty {
      role: if shift.call_out is some(call_out) { :backup(call_out) } else { :shift },
      shifts: [shift.hours.span()],
      sites: [if shift.is_elsewhere { "South" } else { "North" }],
    }),
  }
}

// The person's earliest finish, and whether they'd have to be called out for it.
fn Person.soonest(self, arrival: Int, reading: Int) -> (Int, Bool)? {
  if @is_unqualified { return none }
  var ways = List<(Int, Bool)>()
  for start in arrival..end_of_time {
    finish = start + reading
    if @lapses.any(lapse => start <= lapse < finish) { continue }
    for shift in @shifts {
      asked = start - (shift.call_out else 0)
      if not shift.is_elsewhere
          and asked >= arrival
          and asked >= shift.hours.from
          and finish <= shift.hours.from + shift.hours.length {
        ways.push((finish, shift.call_out is not none))
      }
    }
  }

  ways.sorted().first()
}

test "a reader's timely arrivals agree with the model" (
  person: Person,
  reading: Short,
  target: Tick,
) {
  scan = head_scan(reading, target)
  found = person.reader().timely_arrivals(scan, Span { from: 2, until: 22 })
  for arrival in 0..end_of_time {
    is_in_time =
      person.soonest(arrival, reading) is some((finish, _)) and finish - arrival <= target
    expect found.any(span => span.has(arrival)) == (is_in_time and 2 <= arrival < 22)
  }
}

test "every arrival agrees with the model" (people: People, reading: Short, target: Tick) {
  scan = head_scan(reading, target)
  found = analyze(people.map(person => person.reader()), scan, Span { from: 2, until: 22 })
  expect found.at(1) is none and found.at(22) is none
  var seconds = [0; 3]  // With no reader in time, with one, and with more.
  for arrival in 2..22 {
    var finishes = List<(Int, Bool, Size)>()
    for id, person in people {
      if person.soonest(arrival, reading) is some((finish, is_backup)) {
        finishes.push((finish, is_backup, id))
      }
    }

    in_time = finishes.filter(finish => finish.0 - arrival <= target)
    seconds[min(in_time.size, 2)] += 1
    cover: Cover = match in_time.size {
      0 => :uncovered
      1 => :fragile(in_time[0].2)
      else => :covered
    }

    verdict = found.at(arrival) else panic("the arrival is in the period")
    first = verdict.first.map(
      window => (window.finish(scan.timing, arrival), window.role is :backup(_), window.reader)
    )
    expect first == finishes.sorted().first()
    expect verdict.cover == cover
    expect found.stretches
        .filter(stretch => stretch.arrivals.has(arrival))
        .map(stretch => stretch.cover)
      == [cover]
  }

  expect found.totals()
    == Totals { uncovered: seconds[0], fragile: seconds[1], covered: seconds[2] }
}

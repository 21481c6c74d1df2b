// What the command should print for a plan_model.Group. A line is a list of its cells.
import time
import zone { Zone }
import ./clock_model { clock }
import ./plan_model { Answer, Section }

// Splits a section of a report into its lines and cells.
pub fn cells(printed: Str) -> List<List<Text>> {
  printed.lines().map(
    line => line.split_text("  ").filter(cell => not cell.is_blank()).map(cell => "{cell.trim()}")
  )
}

pub fn length(seconds: Int) -> Text {
  var parts = List<Text>(), left = seconds
  for (size, unit) in [(3600, "h"), (60, "m"), (1, "s")] {
    if left >= size { parts.push("{left / size}{unit}") }
    left %= size
  }

  if parts.is_empty() { "0m" } else { parts.join(" ") }
}

fn cover(answer: Answer) -> Text {
  ["uncovered", "fragile", "covered"][min(answer.in_time.size, 2)]
}

fn sole(answer: Answer) -> List<Text> {
  if answer.in_time.size == 1 { answer.in_time } else { [] }
}

// Arrivals from the first answer's to the last's, both included.
data Run { first: Answer, last: Answer }

fn run_of(answers: [Answer]) -> Run { Run { first: answers[0], last: answers[answers.size - 1] } }
fn Run.seconds(self) -> Int { @last.arrival + 1 - @first.arrival }

fn Run.ends(self, place: Zone) -> List<Text> {
  [timestamp(@first.arrival, place), timestamp(@last.arrival + 1, place)]
}

fn timestamp(instant: Int, place: Zone) -> Text {
  place.format("%Y-%m-%dT%H:%M:%S%:z", Moment.from_seconds(instant))
}

fn runs_by_cover(answers: [Answer]) -> List<Run> {
  answers.chunks_by(answer => (cover(answer), sole(answer))).map(chunk => run_of(chunk))
}

fn heading(section: Section, runs: [Run]) -> List<List<Text>> {
  urgency = section.urgency
  title = "{section.site.name}, {section.kind.name}, {urgency.name} "
    + "({length(urgency.reading_minutes * 60)} to read, "
    + "target {length(urgency.target_minutes * 60)})"
  totals = ["covered", "fragile", "uncovered"].map(word => {
    seconds = runs.filter(run => cover(run.first) == word).sum(run => run.seconds())
    "{word} {length(seconds)}"
  })

  [[title], [totals.join(", ")]]
}

pub fn expect_gaps(printed: Str, section: Section, answers: [Answer]) {
  place = clock(section.site.zone)
  runs = runs_by_cover(answers)
  var rows = runs
    .filter(run => cover(run.first) != "covered")
    .map(run => run.ends(place) + [length(run.seconds()), cover(run.first)] + sole(run.first))
  if not rows.is_empty() {
    rows.insert(0, ["from", "before", "length", "cover", "depends on"])
  }

  expect cells(printed) == heading(section, runs) + rows
}

fn first_reader(answer: Answer) -> Text {
  reading = answer.first else return "nobody"
  if reading.is_backup { "{reading.person} (backup)" } else { reading.person }
}

fn turnaround(answer: Answer) -> Text? {
  answer.first.map(reading => length(reading.finish - answer.arrival))
}

// The map may end a row anywhere, so this takes each row's end from the print. The row has to be
// right for every answer in it, and the rows have to use up the answers.
pub fn expect_map(printed: Str, section: Section, answers: [Answer], horizon: Int) {
  place = clock(section.site.zone)
  lines = cells(printed)
  expect lines[..2] == heading(section, runs_by_cover(answers))
  expect lines[2] == ["from", "before", "cover", "first reader", "turnaround"]

  var done = 0
  for row in lines[3..] {
    until = (time.parse(row[1]) else panic("a valid time")).seconds()
    within = answers[done..answers.partition_point(answer => answer.arrival < until)]
    for answer in within { expect row[2..4] == [cover(answer), first_reader(answer)] }

    run = run_of(within)
    var waits = [run.first, run.last].filter_map(answer => turnaround(answer))
    waits.dedup()
    if waits.is_empty() { waits.push("unread at {timestamp(horizon, place)}") }
    expect row[..2] == run.ends(place)
    expect row[4..] == [waits.join(" down to ")]
    done += within.size
  }

  expect done == answers.size
}

// Uses the library to ask who would read each kind of scan, if it arrived at one given time.
import cover
import time

const source: Str = embed "group.json"

// Each site's period is on its own clock, so a time can be inside one and outside another.
fn describe(found: cover.Verdict?, group: cover.Plan) -> Text {
  verdict = found else return "outside the period"
  name = if verdict.first is some(window) { group.readers[window.reader].name } else { "nobody" }
  "{name}, {verdict.cover.word()}"
}

fn first_readers(when: Str) -> List<Text> {
  arrival = (time.parse(when) else panic("a valid time")).seconds()
  group = cover.parse(source)
  var lines = List<Text>()
  for site in group.sites {
    for scan in site.scans {
      found = cover.analyze(group.readers, scan, site.period)
      answer = describe(found.at(arrival), group)
      lines.push("{site.name}, {scan.kind}, {scan.urgency}: {answer}")
    }
  }

  lines
}

expect first_readers("2027-03-15T01:00:00-04:00")[0]
  == "Harbor, CT head, stat: Cleo Shah, uncovered"

// The period has begun at Harbor, but it's still the day before at Lakeside.
expect first_readers("2027-03-12T00:30:00-05:00")[3]
  == "Lakeside, Chest X-ray, urgent: outside the period"

fn main() {
  for line in first_readers("2027-03-15T01:00:00-04:00") { Console.print(line) }
}

// Writes what the library finds, for people to read. Times are on the site's clock.
import printf
import unicode
import ./advice { Advice }
import ./coverage { Coverage, Totals }
import ./plan { Plan }
import ./roster { Scan }
import ./sites { Site }
import ./spans { Span }
import ./verdicts { Window }

// The spans that would miss their target, and those that depend on a single reader.
pub fn gaps(found: Coverage, site: Site, group: Plan) -> Text {
  var rows: List<List<Text>> = [["from", "before", "length", "cover", "depends on"]]
  for stretch in found.stretches {
    if stretch.cover is :covered { continue }
    sole = if stretch.cover is :fragile(reader) { group.readers[reader].name } else { "" }
    rows.push(
      ends(stretch.arrivals, site)
        + [length(stretch.arrivals.seconds()), stretch.cover.word(), sole]
    )
  }

  if rows.size == 1 { heading(found) } else { heading(found) + unicode.format_table(rows, []) }
}

// Every arrival's first reader. In a row, the turnaround falls while scans wait for that reader,
// and then stays level.
pub fn map(found: Coverage, site: Site, group: Plan) -> Text {
  var rows: List<List<Text>> = [["from", "before", "cover", "first reader", "turnaround"]]
  for piece in found.pieces {
    reading: List<Text> = match piece.verdict.first {
      some(window) => [reader_in(window, group), turnaround(window, found.scan, piece.arrivals)]
      none => ["nobody", "unread at {site.timestamp(group.horizon)}"]
    }

    rows.push(ends(piece.arrivals, site) + [piece.verdict.cover.word()] + reading)
  }

  heading(found) + unicode.format_table(rows, [])
}

// The approvals to add at a site, and the time that they'd leave uncovered.
pub fn approvals(found: Advice, site: Site, group: Plan) -> Text {
  var rows: List<List<Text>> = [
    ["reader", "approval", "from", "through", "uncovered left", "fragile left"],
  ]
  for row in found.rows {
    rows.push([
      group.readers[row.reader].name,
      row.kind.name,
      "{row.dates.from}",
      "{row.dates.through}",
      length(row.left.uncovered),
      length(row.left.fragile),
    ])
  }

  var text = "{printf.replace_control_chars(site.name)}\n{totals_line(found.as_written)}"
  if rows.size > 1 { text.add(unicode.format_table(rows, [])) }
  for gap in found.still_uncovered {
    names = printf.replace_control_chars("{gap.scan.kind}, {gap.scan.urgency}")
    text.add("still uncovered: {names}, {length(gap.seconds)}\n")
  }

  text
}

fn reader_in(window: Window, group: Plan) -> Text {
  name = group.readers[window.reader].name
  if window.role is :backup(_) { "{name} (backup)" } else { name }
}

fn turnaround(window: Window, scan: Scan, arrivals: Span) -> Text {
  last = arrivals.until - 1
  longest = window.finish(scan.timing, arrivals.from) - arrivals.from
  shortest = window.finish(scan.timing, last) - last
  if longest == shortest { length(longest) } else { "{length(longest)} down to {length(shortest)}" }
}

fn title(scan: Scan) -> Text {
  names = printf.replace_control_chars("{scan.site}, {scan.kind}, {scan.urgency}")
  "{names} ({length(scan.timing.reading)} to read, target {length(scan.timing.target)})"
}

fn heading(found: Coverage) -> Text { "{title(found.scan)}\n{totals_line(found.totals())}" }

fn totals_line(totals: Totals) -> Text {
  "covered {length(totals.covered)}, fragile {length(totals.fragile)}, "
    + "uncovered {length(totals.uncovered)}\n"
}

fn ends(span: Span, site: Site) -> List<Text> {
  [site.timestamp(span.from), site.timestamp(span.until)]
}

fn length(seconds: Int) -> Text {
  if seconds == 0 { return "0m" }
  parts = [(seconds / 3600, "h"), (seconds / 60 % 60, "m"), (seconds % 60, "s")]
  parts.filter(((count, _)) => count > 0).map(((count, unit)) => "{count}{unit}").join(" ")
}

expect length(90_061) == "25h 1m 1s"
expect length(3601) == "1h 1s"

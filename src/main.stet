// The command, which reads a plan and prints what the library finds in it.
import cli
import io
import system
import ./advice
import ./coverage { Coverage, Totals }
import ./plan { Plan }
import ./report
import ./roster { Scan }
import ./sites { Site }

// Finds the hours when scans would have no qualified radiologist to read them in time.
type Command =
  | gaps(plan: cli.FileOrDash, Options)  // list the spans that are uncovered or fragile
  | map(plan: cli.FileOrDash, Options)  // name the first reader for every arrival
  | approvals(plan: cli.FileOrDash, Options, Choosing)  // say which approvals would close the gaps

data Options {
  site: Text?,     // only this site
  scan: Text?,     // only this kind of scan
  urgency: Text?,  // only this urgency
}

data Choosing {
  extend_only: Bool,  // only readers with an approval at the site, of any dates
}

Command is cli.Cli

Options is cli.Cli {
  site as "--site NAME", scan as "--scan NAME", urgency as "--urgency NAME"
}

table Outcome | exit_code: u8 {
  in_time     | 0
  uncovered   | 1
  bad_input   | 2
  lost_output | 3
}

type Stop { outcome: Outcome, message: Text }
  claim @outcome is :bad_input | :lost_output

fn bad_input(message: Str) -> Stop { Stop { outcome: :bad_input, message } }

fn read_plan(file: cli.FileOrDash) -> Plan {
  bytes = io.reader_or_stdin(file.path()).read_all() catch e { fail bad_input("{e}") }
  source = bytes.utf8() else fail bad_input("the plan isn't UTF-8")
  plan.parse(source) catch e { fail bad_input("bad plan: {e.message}") }
}

fn print(text: Str) {
  io.write_stdout(text) catch e {
    fail Stop { outcome: :lost_output, message: "the output is incomplete: {e}" }
  }
}

fn Options.selects(self, scan: Scan) -> Bool {
  (@site is none or @site == scan.site)
    and (@scan is none or @scan == scan.kind)
    and (@urgency is none or @urgency == scan.urgency)
}

fn run(command: Command) -> Outcome {
  match command {
    :gaps(file, options) => print_reports(read_plan(file), options, :gaps)
    :map(file, options) => print_reports(read_plan(file), options, :map)
    :approvals(file, options, choosing) =>
      print_reports(read_plan(file), options, :approvals(choosing.extend_only))
  }
}

spec fn Options.finds_gap(self, scans: [Scan], site: Site, group: Plan) -> Bool {
  any scan in scans {
    @selects(scan) and coverage.has_gap(group.readers, scan, site.period)
  }
}

spec fn is_site_of(found: Coverage, site: Site, group: Plan) -> Bool {
  site.scans.has(found.scan)
    and site.period == found.period
    and any listed in group.sites { identical(listed, site) }
}

spec fn is_reported(scan: Scan) -> Bool {
  (any report.gaps(found) returned text { found.scan == scan and print(text) returned _ })
    or any report.map(found) returned text { found.scan == scan and print(text) returned _ }
}

spec fn is_advised(site: Site) -> Bool {
  any report.approvals(_, shown, _) returned text {
    identical(shown, site) and print(text) returned _
  }
}

// What has been printed so far.
type Printed { has_block: Bool = false, outcome: Outcome = :in_time }

// The first two print a block for each scan, and the last one for each site.
type Report = gaps | map | approvals(extend_only: Bool)

fn print_reports(group: Plan, options: Options, wanted: Report) -> Outcome {
  // No gap in a chosen scan can hide behind the exit code, and none is made up.
  claim if succeeds {
    if any site in group.sites { options.finds_gap(site.scans, site, group) } {
      result is :uncovered
    } else {
      result is :in_time
    }
  }

  // No chosen scan is left out.
  claim if succeeds {
    every site in group.sites {
      every scan in site.scans {
        if options.selects(scan) {
          if wanted is :approvals(_) { is_advised(site) } else { is_reported(scan) }
        }
      }
    }
  }

  // A report takes its clock from the site that it's given.
  claim before report.gaps(found, site, _) { is_site_of(found, site, group) }
  claim before report.map(found, site, _) { is_site_of(found, site, group) }

  var printed = Printed {}
  for site in group.sites {
    scans = site.scans.filter(scan => options.selects(scan))
    if not scans.is_empty() { printed.add_site(site, scans, group, wanted) }
  }

  // Silence would look like full cover.
  if not printed.has_block { fail bad_input("no scan in the plan matches those options") }
  printed.outcome
}

fn Printed.add_site(edit self, site: Site, scans: [Scan], group: Plan, wanted: Report) {
  claim if succeeds {
    if any scan in scans { coverage.has_gap(group.readers, scan, site.period) } {
      @outcome is :uncovered
    } else {
      @outcome == old @outcome
    }
  }

  claim if succeeds and wanted is :approvals(_) { is_advised(site) }
  claim if succeeds and wanted is :gaps | :map {
    every scan in scans { is_reported(scan) }
  }

  match wanted {
    :gaps => for scan in scans {
      found = coverage.analyze(group.readers, scan, site.period)
      @add_block(report.gaps(found, site, group), found.totals())
    }
    :map => for scan in scans {
      found = coverage.analyze(group.readers, scan, site.period)
      @add_block(report.map(found, site, group), found.totals())
    }
    :approvals(extend_only) => {
      found = advice.advise(group.readers, site, scans, extend_only)
      @add_block(report.approvals(found, site, group), found.as_written)
    }
  }
}

// `as_written` has the block's totals before any approvals that it lists. The outcome goes by
// those, even if its rows would close every gap.
fn Printed.add_block(edit self, text: Str, as_written: Totals) {
  if @has_block { print("\n") }
  print(text)
  @has_block = true
  if as_written.uncovered > 0 { @outcome = :uncovered }
}

// `reject_repeats` lets a flag be repeated, and a List of flags would say so in the help.
fn is_given_twice(flag: Str) -> Bool {
  words = Env.args()
  options_end = words.find_where(word => word == "--") else words.size
  words[..options_end].count(word => word == flag) > 1
}

fn main() -> u8 {
  claim if print_reports returned :in_time { result == 0 }
  claim if print_reports returned :uncovered { result == 1 }

  // A bad plan or a lost report never passes for an answer.
  claim if run failed { result >= 2 }

  // If an option's last value won, the gaps of its first would go unreported.
  command = cli.read<Command>("cover", reject_repeats: true) catch e { return cli.report(e) }
  if is_given_twice("--extend-only") {
    return cli.report(cli.invalid("cover", "--extend-only was given twice"))
  }

  outcome = run(command) catch stop {
    return io.report(stop.outcome.exit_code, "cover: {system.unquoted_line(stop.message)}")
  }

  outcome.exit_code
}

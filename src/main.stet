// Reads the command line and the three input files, runs the survey, and prints what it found.
import cli
import format { Flat }
import io
import json { Json }
import system
import ./destinations { parse_destinations }
import ./diagnosis { Diagnosis }
import ./limits { Limits }
import ./probe { Hop, Network }
import ./report
import ./route_map { RouteMap }
import ./settings { Settings }
import ./simulator { Budgets, ReplyBudgets, Simulator }
import ./stopping { parse_table }
import ./summary { Summary }
import ./survey { Finding }
import ./tester { FlowCount }
import ./topology { parse_topology }
import ./trace { Count }

type Wait = Duration where it > 0s, "has to be more than 0s"

// Maps the parallel paths to each destination in a simulated network.
data Options {
  destinations: cli.File,   // a file with one IP address on each line
  network: cli.File,        // the simulated network, in JSON
  stopping: cli.File,       // the stopping table, with a line of BRANCHES PROBES for each row
  parallel: Count = 64,     // how many destinations to map at once
  max_hops: Hop = 30,       // the largest hop limit to send
  max_silent: Hop = 4,      // give a flow up after this many silent hops in a row
  max_flows: Count = 4096,  // stop trying new flows at a hop after this many
  max_probes: Count?,       // stop a destination's map after this many probes, apart from repeats
  timeout: Wait = 250ms,    // how long to wait for a reply
  patience: Wait = 1s,      // the longest that a rationing router needs between replies
  no_reuse: Bool,           // map every destination's early hops in full
  diagnose: FlowCount?,     // test N flows to each destination, and say which fail and where
  json: Bool,               // print one line of JSON for each destination
}

Options is cli.Cli {
  destinations as "DESTINATIONS"
  network as "-n --network FILE"
  stopping as "-t --table FILE"
}

data BadInput { message: Text }

fn load<T: Owned, E: Shown>(file: cli.File, parse: fn(Str) -> T fails E) -> T {
  text = io.read_text(file.path()) catch e { fail BadInput { message: e.unquoted() } }
  parse(text) catch e { fail BadInput { message: "{file.text()}: {e}" } }
}

fn run_survey(options: Options) -> List<Finding> {
  topology = load(options.network, text => parse_topology(text))
  destinations = load(options.destinations, text => parse_destinations(text))
  settings = Settings {
    stopping: load(options.stopping, text => parse_table(text)),
    limits: Limits {
      max_hops: options.max_hops,
      max_silent: options.max_silent,
      max_flows: options.max_flows,
    },
    timeout: options.timeout,
    patience: options.patience,
    parallel: options.parallel,
    reuses_hops: not options.no_reuse,
    max_probes: options.max_probes else Int.max_value(),
    tested_flows: options.diagnose,
  }

  with Budgets = ReplyBudgets() {
    with Network = Simulator { topology } { survey.investigate(destinations, settings) }
  }
}

fn write_text(findings: [Finding], summary: Summary?, add: fn([u8]) fails io.Error) {
  for at, finding in findings {
    if at > 0 { add("\n") }
    add(report.map_text(finding.map))
    if finding.diagnosis is some(diagnosis) { add(report.diagnosis_text(diagnosis)) }
  }

  if summary is some(totals) { add("\n{report.summary_text(totals)}") }
}

data MapLine is Json { map: Flat<RouteMap>, diagnosis: Diagnosis? }
data SummaryLine is Json { summary: Summary }

fn write_json(findings: [Finding], summary: Summary?, add: fn([u8]) fails io.Error) {
  for finding in findings {
    add("{json.encode(MapLine { map: Flat(finding.map), diagnosis: finding.diagnosis })}\n")
  }

  if summary is some(totals) { add("{json.encode(SummaryLine { summary: totals })}\n") }
}

fn main() -> u8 {
  options = cli.read<Options>("branchmap") catch e { return cli.report(e) }
  findings = run_survey(options) catch BadInput(bad) {
    return io.report(2, "branchmap: {system.unquoted_line(bad.message)}")
  }

  diagnoses = findings.filter_map(finding => (finding.map.destination, try finding.diagnosis))
  summary = if diagnoses.is_empty() { none } else { Summary(diagnoses) }
  io.with_stdout(add => {
    if options.json {
      write_json(findings, summary, add)
    } else {
      write_text(findings, summary, add)
    }
  })

  if diagnoses.all(((_, diagnosis)) => diagnosis.verdict is :healthy) { 0 } else { 1 }
}

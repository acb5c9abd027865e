// untangle CHART [PROPOSED]
//
// Reads a typed organization chart, and prints who reports to whom, and what a proposal changes.
import cli
import io
import ./comparison
import ./filled
import ./listing
import ./naming { Naming }
import ./org { Org }
import ./pairing/known { Known }
import ./reading/chart { Chart }
import ./remark
import ./same

// Lists who reports to whom in a typed organization chart, and what a proposed chart changes.
data Options {
  current: cli.FileOrDash,  // the chart, as a text file, or - for standard input
  proposed: cli.FileOrDash?,  // a proposed chart to compare it with
  changes_only: Bool,  // leave out the two reporting lists
  filled_only: Bool,  // don't count the positions that are marked Vacant, Open or TBD
  names: Naming?,  // where each label has its holder's name, to follow new holders and titles
  same: cli.FileOrDash?,  // lines of "OLD => NEW", "OLD =>" (removed) or "=> NEW" (added)
}
  where not changes_only or proposed is not none, "--changes-only needs a proposed chart",
    current.text() != "-" or proposed?.text() != "-", "only one chart can come from standard input",
    names is none or proposed is not none, "--names needs a proposed chart",
    same is none or proposed is not none, "--same needs a proposed chart",
    same?.text() != "-" or (current.text() != "-" and proposed?.text() != "-"),
    "--same and a chart can't both come from standard input"

Options is cli.Cli {
  current as "CHART", proposed as "PROPOSED", names as "--names WHERE", same as "--same FILE"
}

// The ways that a run can fail. Each one holds the message for the user.
type Failure = refused(Text) | read_failed(Text) | write_failed(Text)

fn read_text(file: cli.FileOrDash) -> Text {
  bytes = io.reader_or_stdin(file.path()).read_all() catch e { fail Failure.read_failed("{e}") }
  bytes.into_text() else fail Failure.read_failed("{file.text()}: this isn't UTF-8 text")
}

// Reads a chart, and prints its notes on standard error.
fn load(file: cli.FileOrDash, filled_only: Bool) -> Org {
  text = read_text(file)
  var found = chart.read(text) catch e {
    fail Failure.refused("{file.text()}:{remark.place(e.spot)}: {e.message}")
  }

  if filled_only {
    rest = filled.of(found.org)
    found = Chart { org: rest.org, notes: remark.in_order(found.notes + rest.notes) }
  }

  for note in found.notes {
    io.print_error("untangle: {file.text()}:{remark.place(note.spot)}: note: {note.message}")
  }

  found.org
}

fn load_known(options: Options, current: Org, proposed: Org) -> Known {
  file = options.same else return Known()
  text = read_text(file)
  same.read(text, current, proposed, options.names) catch e {
    fail Failure.refused("{file.text()}:{e.line_number}: {e.message}")
  }
}

fn report(options: Options) -> Text {
  current = load(options.current, options.filled_only)
  proposed_file = options.proposed else return listing.text(current)
  proposed = load(proposed_file, options.filled_only)
  given = load_known(options, current, proposed)
  differences = comparison.text(current, proposed, given, options.names)
  if options.changes_only { return differences }
  "CURRENT\n{listing.text(current)}\nPROPOSED\n{listing.text(proposed)}\nCHANGES\n{differences}"
}

fn run(options: Options) {
  output = report(options)
  io.with_stdout(printer => printer(output)) catch e {
    fail Failure.write_failed("the output is incomplete: {e.text()}")
  }
}

fn report_error(exit_code: u8, message: Str) -> u8 {
  io.print_error("untangle: {message}")
  exit_code
}

pub fn main() -> u8 {
  options = cli.read<Options>("untangle") catch e { return cli.report(e) }
  run(options) catch failure {
    return match failure {
      :refused(message) => report_error(1, message)
      :read_failed(message) => report_error(2, message)
      :write_failed(message) => report_error(3, message)
    }
  }

  0
}

// disputes --rules RULES [--json] [CASE]
//
// Judges one case, read from a file or standard input, and prints the verdict.
import cli
import io
import system
import ./disputes
import ./reasons { Rules }
import ./records { Case }
import ./report

// Judges whether a shop has grounds to contest a disputed card payment.
data Options {
  rules: cli.File,  // the evidence rules
  json: Bool,       // print the verdict as JSON
  case: cli.File?,  // the dispute and its documents, or else standard input
}

Options is cli.Cli { rules as "--rules RULES", case as "CASE" }

// The ways that a run can fail. Each one holds the message for the user.
type Failure = invalid(Text) | read_failed(Text) | write_failed(Text)

fn read(path: Path?) -> List<u8> {
  io.reader_or_stdin(path).read_all() catch e { fail Failure.read_failed("{e}") }
}

fn run(options: Options) {
  rules_json = read(options.rules.path())
  rules = Rules.from_json(rules_json) catch e { fail Failure.invalid("in the rules: {e}") }
  case_json = read(options.case?.path())
  case = Case.from_json(case_json) catch e { fail Failure.invalid("in the case: {e}") }
  verdict = disputes.judge(rules, case) catch e { fail Failure.invalid("{e}") }

  output = if options.json {
    report.as_json(case.dispute, verdict)
  } else {
    report.as_text(case.dispute, verdict)
  }

  io.write_stdout(output) catch e { fail Failure.write_failed("the output is incomplete: {e}") }
}

fn report_error(exit_code: u8, message: Str) -> u8 {
  io.report(exit_code, "disputes: {system.unquoted_line(message)}")
}

fn main() -> u8 {
  options = cli.read<Options>("disputes") catch e { return cli.report(e) }
  run(options) catch failure {
    return match failure {
      :invalid(message) => report_error(1, message)
      :read_failed(message) => report_error(2, message)
      :write_failed(message) => report_error(3, message)
    }
  }

  0
}

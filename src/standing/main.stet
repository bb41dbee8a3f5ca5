// standing PLAN [LOG]
//
// Exits with 1 for a mistake in either file, with 2 for a wrong command line or a file that can't
// be read, and with 3 if output was lost, or 141 for a closed pipe.
import cli
import io
import standing { Lab }
import system

// Replays a lab's controls, and says which results may be released and which must be rerun.
data Options {
  plan: cli.File,  // each assay's control targets and rules
  log: cli.File?,  // what happened, in order (default: standard input)
}

Options is cli.Cli { plan as "PLAN", log as "LOG" }

type Failure { exit_code: u8, message: Text }

fn read_input(path: Path?) -> List<u8> {
  io.reader_or_stdin(path).read_all() catch error {
    fail Failure { exit_code: 2, message: "{error}" }
  }
}

fn run(options: Options) {
  // There's no report from part of a log, since the rest may have a failed control.
  claim before standing.render(_) { standing.replay returned _ }

  plan_bytes = read_input(options.plan.path())
  plans = standing.parse_plans(plan_bytes) catch error {
    fail Failure { exit_code: 1, message: "{options.plan.text()}: {error}" }
  }

  var bench = Lab.new(plans) catch _ { panic("a plan file's assays have distinct names") }
  log_bytes = read_input(options.log?.path())
  standing.replay(edit bench, log_bytes) catch error {
    fail Failure { exit_code: 1, message: "{options.log?.text() else "standard input"}: {error}" }
  }

  io.with_stdout(add => add(standing.render(bench))) catch error {
    fail Failure { exit_code: 3, message: "the output is incomplete: {error}" }
  }
}

fn main() -> u8 {
  options = cli.read<Options>("standing") catch error { return cli.report(error) }
  run(options) catch failure {
    return io.report(failure.exit_code, "standing: {system.unquoted_line(failure.message)}")
  }

  0
}

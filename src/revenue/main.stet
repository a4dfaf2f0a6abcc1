// The command, which reads a policy and a case file, and prints what the library makes of them.
import cli
import io
import json { Json }
import system
import /src/history { History }
import ./json_report
import /src/policy { Policy }
import ./report
import ./warnings { warnings }

// Reworks a contract's revenue schedule for each of its modifications and updates.
data Options {
  as_json: Bool,     // print JSON, with a line for each promise and month
  policy: cli.File,  // the company's policy table, in JSON
  case: cli.File,    // the contract and its changes, in JSON
}

Options is cli.Cli { as_json as "--json", policy as "POLICY", case as "CASE" }

data Failure { exit_code: u8, message: Text }

// Unknown fields are refused, since a misspelled one would silently change the accounts.
fn read_json<T: Json + Owned>(file: cli.File) -> T {
  contents = io.read(file.path()) catch e { fail Failure { exit_code: 2, message: e.unquoted() } }
  json.decode_strict<T>(contents) catch e { fail Failure { exit_code: 2, message: "{file}: {e}" } }
}

fn run(options: Options) {
  policy = read_json<Policy>(options.policy)
  history = read_json<History>(options.case)
  replay = history.replay(policy) catch e { fail Failure { exit_code: 1, message: "{e}" } }
  for warning in warnings(history, replay) {
    Log.line("revenue: warning: {system.unquoted_line(warning)}")
  }

  output = if options.as_json { json_report.as_json(replay) } else { report.as_text(replay) }
  io.with_stdout(print => print(output)) catch e {
    fail Failure { exit_code: 3, message: "the output is incomplete: {e}" }
  }
}

fn main() -> u8 {
  options = cli.read<Options>("revenue") catch e { return cli.report(e) }
  run(options) catch failure {
    return io.report(failure.exit_code, "revenue: {system.unquoted_line(failure.message)}")
  }

  0
}

// The command that drives the library: it reads a building and prints its statement.
import cli
import io
import json
import system
import ./billing
import ./building
import ./report

// Divides a building's heating bill, allowing for the heat that passes between its apartments.
data Options {
  file: cli.File?,  // the building, as JSON; standard input if left out
  json: Bool,       // print the statement as JSON
}

Options is cli.Cli { file as "FILE" }

fn report_error(exit_code: u8, message: Str) -> u8 {
  io.report(exit_code, "shared-walls: {system.unquoted_line(message)}")
}

fn main() -> u8 {
  options = cli.read<Options>("shared-walls") catch e { return cli.report(e) }
  source = io.reader_or_stdin(options.file?.path()).read_all() catch e {
    return report_error(2, "{e}")
  }

  given = building.parse(source) catch e { return report_error(1, "{e}") }
  statement = billing.divide(given) catch e { return report_error(1, "{e}") }
  output = if options.json {
    json.pretty(json.encode(statement)) + "\n"
  } else {
    report.text(statement)
  }

  io.with_stdout(add => add(output)) catch e {
    return report_error(3, "the output is incomplete: {e}")
  }

  0
}

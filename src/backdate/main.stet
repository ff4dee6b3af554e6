// Reads a case as JSON, and prints its recalculation.
must only panic explicitly

import backdate { Case, recalculate }
import cli
import io
import json
import ./report

// Recalculates child support after an order is changed retroactively.
data Options {
  file: cli.File?,  // the case, as JSON (default: standard input)
  as_json: Bool,    // print the result as JSON
}

Options is cli.Cli { file as "FILE", as_json as "--json" }

fn main() -> u8 {
  options = cli.read<Options>("backdate") catch e { return cli.report(e) }
  input = io.reader_or_stdin(options.file?.path()).read_all() catch e {
    return io.report(2, "backdate: {e}")
  }

  // A misspelled field is refused, since skipping it could leave out every payment.
  case = json.decode_strict<Case>(input) catch e { return io.report(1, "backdate: {e}") }
  result = recalculate(case) catch e { return io.report(1, "backdate: {e}") }
  output = if options.as_json { "{json.encode(result)}\n" } else { report.render(result) }
  io.write_stdout(output) catch e {
    return io.report(3, "backdate: the output is incomplete: {e}")
  }

  0
}

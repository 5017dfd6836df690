// The command line. This is the only module that reads or prints anything.
import cli
import io
import system
import ./log_lines

// Checks each line of a pointer log.
data Options { log: cli.FileOrDash }

Options is cli.Cli { log as "LOG" }

fn complain(exit_code: u8, message: Str) -> u8 {
  io.report(exit_code, "meant: {system.unquoted_line(message)}")
}

fn main() -> u8 {
  options = cli.read<Options>("meant") catch e { return cli.report(e) }
  var line_number = 0
  io.reader_or_stdin(options.log.path()).each_line(line => {
    line_number += 1
    _ = log_lines.parse(line)
  }) catch e {
    return match e {
      log_lines.BadLine(bad) => complain(1, "line {line_number}: {bad.reason}")
      io.Error(reason) => complain(2, "{reason}")
    }
  }

  0
}

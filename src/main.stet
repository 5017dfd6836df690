// The command line. This is the only module that reads or prints anything.
import cli
import io
import system
import ./pointer_log { PointerLog }

// Counts the button presses in a pointer log.
data Options { log: cli.FileOrDash }

Options is cli.Cli { log as "LOG" }

fn complain(exit_code: u8, message: Str) -> u8 {
  io.report(exit_code, "meant: {system.unquoted_line(message)}")
}

fn read_log(file: cli.FileOrDash) -> PointerLog {
  var reader = pointer_log.Reader.new()
  io.reader_or_stdin(file.path()).each_line(line => reader.add_line(line))
  reader.finish()
}

fn main() -> u8 {
  options = cli.read<Options>("meant") catch e { return cli.report(e) }
  log = read_log(options.log) catch e {
    return match e {
      pointer_log.BadLog(bad) => complain(1, bad.message)
      io.Error(reason) => complain(2, "{reason}")
    }
  }

  Console.print(log.presses.size.with_noun("press", "presses"))
  0
}

// The command line. This is the only module that reads or prints anything.
import cli
import io
import system
import ./desktop { Settings }
import ./log_lines { SettingName }
import ./offers { Offer }
import ./pointer_log { PointerLog }
import ./recommend
import ./report { MaxRows }
import ./session { Session }

// Finds the mouse settings that suit a shaky hand. LOG is a pointer log, or - for standard input.
type Command =
  | recommend(log: cli.FileOrDash, Choices)  // find the best drag and double-click settings
  | attempts(log: cli.FileOrDash)            // list what each group of presses was meant to do
  | replay(log: cli.FileOrDash, Trial)       // show what settings of your choice would do

data Choices {
  drag_distance: Text?,          // the pixels that his desktop offers, as in 2-20,30, or keep
  double_click_delay: Text?,     // the milliseconds, as in 200-600,900 (in steps of 50), or keep
  double_click_distance: Text?,  // the pixels, as in 4-16,24, or keep
  rows: MaxRows?,                // the most rows in a list, unless it has blocked actions
}

data Trial {
  drag_distance: Size?,          // in pixels, if not the log's own
  double_click_delay: Size?,     // in milliseconds, if not the log's own
  double_click_distance: Size?,  // in pixels, if not the log's own
  rows: MaxRows?,                // the most rows in a list, unless that would hide joined clicks
}

Command is cli.Cli

Choices is cli.Cli {
  drag_distance as "--drag-distance VALUES",
  double_click_delay as "--double-click-delay VALUES",
  double_click_distance as "--double-click-distance VALUES",
  rows as "--rows N"
}

Trial is cli.Cli {
  drag_distance as "--drag-distance PX",
  double_click_delay as "--double-click-delay MS",
  double_click_distance as "--double-click-distance PX",
  rows as "--rows N"
}

fn Choices.offer(self) -> Offer {
  Offer {
    drag_distances: read_values(:drag_distance, @drag_distance),
    delays: read_values(:double_click_delay, @double_click_delay),
    double_click_distances: read_values(:double_click_distance, @double_click_distance),
  }
}

fn read_values(name: SettingName, option: Text?) -> List<Size>? {
  offers.parse_values(name, try option)
}

fn Trial.applied_to(self, own: Settings) -> Settings {
  claim if @drag_distance is none
      and @double_click_delay is none
      and @double_click_distance is none {
    result == own
  }

  Settings {
    drag_distance: @drag_distance else own.drag_distance,
    double_click_delay: @double_click_delay else own.double_click_delay,
    double_click_distance: @double_click_distance else own.double_click_distance,
  }
}

fn read_log(file: cli.FileOrDash) -> PointerLog {
  // No line was skipped for being bad, and the input was read to its end.
  claim if succeeds {
    pointer_log.Reader.add_line never failed and io.Reader.each_line returned _
  }

  var reader = pointer_log.Reader.new()
  io.reader_or_stdin(file.path()).each_line(line => reader.add_line(line))
  reader.finish()
}

fn run(command: Command) -> Text {
  // The report is on the log that was read, and on the settings that were found or asked for. Those
  // are the same as without --rows.
  claim if succeeds {
    any read_log(_) returned log {
      session = Session(log)
      match command {
        :recommend(_, choices) => result == report.recommendation(
          session,
          recommend.advise(session, Choices { ..choices, rows: none }.offer()),
          choices.rows,
        )
        :attempts(_) => result == report.attempts(session)
        :replay(_, trial) => result == report.replay(
          session,
          Trial { ..trial, rows: none }.applied_to(log.settings),
          trial.rows,
        )
      }
    }
  }

  match command {
    :recommend(log, choices) => {
      offer = choices.offer()
      session = Session(read_log(log))
      report.recommendation(session, recommend.advise(session, offer), choices.rows)
    }
    :attempts(log) => report.attempts(Session(read_log(log)))
    :replay(log, trial) => {
      session = Session(read_log(log))
      report.replay(session, trial.applied_to(session.log.settings), trial.rows)
    }
  }
}

fn complain(exit_code: u8, message: Str) -> u8 {
  io.report(exit_code, "meant: {system.unquoted_line(message)}")
}

fn main() -> u8 {
  // No report is printed unless the whole log was understood.
  claim before io.with_stdout(_) { read_log returned _ and read_log never failed }
  claim if read_log failed _ { result != 0 }

  // The whole report is printed, or else the exit code says that it wasn't.
  claim every run(_) returned text { result != 0 or io.printed() == text.bytes }

  command = cli.read<Command>("meant") catch e { return cli.report(e) }
  output = run(command) catch e {
    return match e {
      offers.BadValues(bad) => complain(2, bad.message)
      pointer_log.BadLog(bad) => complain(1, bad.message)
      io.Error(reason) => complain(2, "{reason}")
    }
  }

  io.with_stdout(add => add(output)) catch e { return complain(3, "the output is incomplete: {e}") }

  0
}

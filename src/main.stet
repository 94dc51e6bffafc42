// Reads a day as JSON, and prints its placement list and pickup notices.
import cli
import io
import system
import ./day { Count, Day }
import ./plan { make_plan }
import ./report

// Decides which of a day's parcels get the lockers, the fridge and the shelves.
data Options {
  file: cli.File?,    // the day, as JSON (default: standard input)
  max_moves: Count?,  // move at most N stored parcels, whatever the file says
}

Options is cli.Cli { file as "FILE", max_moves as "--max-moves N" }

fn plan_text(source: [u8], max_moves: Count?) -> Text {
  var day = Day.from_json(source)
  if max_moves is some(limit) { day.max_moves = limit }
  plan = make_plan(day)
  report.placement_list(plan) + report.notice_list(plan)
}

fn report_error(exit_code: u8, message: Str) -> u8 {
  io.report(exit_code, "package-room: {system.unquoted_line(message)}")
}

fn main() -> u8 {
  options = cli.read<Options>("package-room") catch e { return cli.report(e) }
  source = io.reader_or_stdin(options.file?.path()).read_all() catch e {
    return report_error(2, "{e}")
  }

  text = plan_text(source, options.max_moves) catch e { return report_error(1, "{e}") }
  io.with_stdout(add => add(text)) catch e {
    return report_error(3, "the output is incomplete: {e}")
  }

  0
}

// Reads a day as JSON, and prints its placement list and pickup notices.
import cli
import io
import json
import system
import ./changes { Changes, apply_changes }
import ./day { Count, Day }
import ./plan { make_plan }
import ./report

// Decides which of a day's parcels get the lockers, the fridge and the shelves.
data Options {
  file: cli.File?,     // the day, as JSON (default: standard input)
  changes: cli.File?,  // the date, and what came and went, as JSON
  max_moves: Count?,   // move at most N stored parcels on this date, whatever the file says
}

Options is cli.Cli {
  file as "FILE", changes as "--changes FILE", max_moves as "--max-moves N"
}

fn plan_text(source: [u8], changes_source: [u8]?, max_moves: Count?) -> Text {
  given = Day.from_json(source)
  changes = read_changes(changes_source) else Changes { date: given.date }
  var day = apply_changes(given, changes)
  if max_moves is some(limit) { day.max_moves = limit }
  plan = make_plan(day, changes.arrival_ids())
  report.placement_list(plan) + report.notice_list(plan)
}

// A mistake in the JSON is only given by its path, which could be taken for one in the day.
data BadChanges { cause: json.Error }

BadChanges is Shown {
  // The error's own text is meant for a log, and would leave out an unknown field's name.
  fn text(self) -> Text { "in the changes: {@cause.public_message()}" }
}

fn read_changes(source: [u8]?) -> Changes? {
  Changes.from_json(try source) catch cause { fail BadChanges { cause } }
}

fn report_error(exit_code: u8, message: Str) -> u8 {
  io.report(exit_code, "package-room: {system.unquoted_line(message)}")
}

fn main() -> u8 {
  options = cli.read<Options>("package-room") catch e { return cli.report(e) }
  source = io.reader_or_stdin(options.file?.path()).read_all() catch e {
    return report_error(2, "{e}")
  }

  var changes: List<u8>? = none
  if options.changes is some(file) {
    changes = io.read(file.path()) catch e { return report_error(2, "{e}") }
  }

  text = plan_text(source, changes, options.max_moves) catch e { return report_error(1, "{e}") }
  io.with_stdout(add => add(text)) catch e {
    return report_error(3, "the output is incomplete: {e}")
  }

  0
}

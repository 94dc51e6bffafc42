// Reads a day as JSON, prints its placement list and pickup notices, and may save what it leaves.
import cli
import file_changes { Snapshot }
import io
import json
import system
import ./carrying { Run, run_day }
import ./changes { Changes }
import ./day { Count, Day }
import ./report

// Decides which of a day's parcels get the lockers, the fridge and the shelves.
data Options {
  file: cli.File?,     // the day, as JSON (default: standard input)
  changes: cli.File?,  // the date, and what came and went, as JSON
  save: cli.File?,     // write the day here, as the plan leaves it
  max_moves: Count?,   // move at most N stored parcels on this date, whatever the file says
}

Options is cli.Cli {
  file as "FILE", changes as "--changes FILE", save as "--save FILE", max_moves as "--max-moves N"
}

fn run_from_json(source: [u8], changes_source: [u8]?, max_moves: Count?) -> Run {
  day = Day.from_json(source)
  run_day(day, read_changes(changes_source) else Changes { date: day.date }, max_moves)
}

// A mistake in the JSON is only given by its path, which could be taken for one in the day.
data BadChanges { cause: json.Error }

BadChanges is Shown {
  // The error's own text is meant for a log, and would leave out an unknown field's name.
  fn text(self) -> Text { "in the changes: {@cause.public_message()}" }
}

fn read_changes(source: [u8]?) -> Changes? {
  Changes.from_json(try source) catch cause { fail BadChanges { cause } }
}

// What the file to be saved held as the run began. A failure to look waits until it's time to save.
type Original = contents(Snapshot) | not_a_file | unreadable(io.Error)

fn look_at(path: Path) -> Original {
  found = io.stat(path) catch e { return :unreadable(e) }
  if found is some(entry) and entry.kind is not :file { return :not_a_file }
  :contents(file_changes.snapshot(path) catch e { return :unreadable(e) })
}

// If another run or an edit has changed the file, saving over it would lose parcels and moves.
fn save(path: Path, original: Original, day: Day) {
  match original {
    :contents(seen) => seen.replace_if_unchanged(path, day.to_json())
    :not_a_file => io.save(path, day.to_json())
    :unreadable(cause) => fail cause
  }
}

fn print(text: Str) { io.with_stdout(add => add(text)) }

fn report_error(exit_code: u8, message: Str) -> u8 {
  io.report(exit_code, "package-room: {system.unquoted_line(message)}")
}

fn main() -> u8 {
  // Nothing is written unless the whole plan has been printed.
  claim before save(_, _, _) { print returned _ }
  claim never uses files except [files.read, save]

  // If the last of two --changes won, the first one's parcels would be lost without a word.
  options = cli.read<Options>("package-room", reject_repeats: true) catch e { return cli.report(e) }

  // This comes before the day is read, so that no change to it can slip in between the two.
  original = options.save.map(file => look_at(file.path()))
  source = io.reader_or_stdin(options.file?.path()).read_all() catch e {
    return report_error(2, "{e}")
  }

  var changes: List<u8>? = none
  if options.changes is some(file) {
    changes = io.read(file.path()) catch e { return report_error(2, "{e}") }
  }

  run = run_from_json(source, changes, options.max_moves) catch e { return report_error(1, "{e}") }
  text = report.placement_list(run.plan) + report.notice_list(run.plan)
  print(text) catch e { return report_error(3, "the output is incomplete: {e}") }

  if options.save is some(file) and original is some(seen) {
    save(file.path(), seen, run.to_save) catch e { return report_error(3, "saving failed: {e}") }
  }

  0
}

// rollforward [--dry-run] FILE START
import cli
import io
import system
import ./draft { Problem }
import ./roll { Rolled, roll_text }
import ./starts { Start }

// A file is only ever changed by replacing it whole.
claim never uses files except [files.read, io.update]

type StartText = Text
  where starts.parse(it) is not none,
    "must be a day and an hour from 00 to 23, such as 0106, or hours on from +0 to +999, such as +6"

// Rolls an airport forecast forward to a later start, and edits the draft in place.
data Options {
  file: cli.File,    // the draft, written as a TAF
  start: StartText,  // the new start, as DDHH, or as +N for N hours after the draft's own start
  dry_run: Bool,     // print the rolled draft, and leave the file alone
}

Options is cli.Cli { file as "FILE", start as "START", dry_run as "-n --dry-run" }

// The draft has been saved, so this isn't reported as a failure to roll it.
data LostSummary { error: io.Error }

fn roll_contents(path: Path, contents: [u8], start: Start) -> Rolled {
  roll_text(contents.utf8() else fail io.error(path, :not_utf8), start)
}

// Returns a summary of what changed, and the lines whose remarks get a warning.
fn roll_in_place(path: Path, start: Start) -> (Text, List<Int>) {
  var summary = "", warning_lines = List<Int>()
  io.update(path, contents => {
    rolled = roll_contents(path, contents else fail io.error(path, :missing), start)
    summary = rolled.summary
    warning_lines = rolled.warning_lines
    copy rolled.text.bytes
  })

  (summary, warning_lines)
}

// A warning that can't be printed doesn't fail the run.
fn warn_of_remarks(path: Path, line_numbers: [Int]) {
  advice = "check this remark, since what it followed has changed or gone"
  for line_number in line_numbers {
    Log.line(system.unquoted_line("rollforward: {path}:{line_number}: {advice}"))
  }
}

fn run(options: Options) {
  claim if options.dry_run { io.update never called }

  // Only a roll that has been saved, or printed in a dry run, gives its warnings, and it does so
  // once.
  claim before warn_of_remarks(_, _) {
    if options.dry_run { io.write_stdout returned _ } else { io.update returned _ }
  }

  claim if succeeds or io.update returned _ { warn_of_remarks.calls.size == 1 }

  // Any other way of printing would end the program if it failed, without saying what was saved.
  claim never uses Console except [io.write_stdout]

  path = options.file.path()
  start = starts.parse(options.start) else panic("the start was checked as it was read")
  if options.dry_run {
    rolled = roll_contents(path, io.read(path), start)
    io.write_stdout(rolled.text)
    warn_of_remarks(path, rolled.warning_lines)
  } else {
    (summary, warning_lines) = roll_in_place(path, start)

    // No later roll will give these warnings, so they can't depend on the summary being printed.
    warn_of_remarks(path, warning_lines)
    io.write_stdout("{summary}\n") catch error { fail LostSummary { error } }
  }
}

fn main() -> u8 {
  options = cli.read<Options>("rollforward") catch e { return cli.report(e) }
  run(options) catch e {
    return match e {
      Problem(problem) => {
        message = "{options.file.path()}:{problem.line_number}: {problem.message}"
        io.report(1, "rollforward: {system.unquoted_line(message)}")
      }
      io.Error(error) => io.report(2, "rollforward: {error}")
      LostSummary(lost) =>
        io.report(3, "rollforward: the draft was rolled, but its summary was lost: {lost.error}")
    }
  }

  0
}

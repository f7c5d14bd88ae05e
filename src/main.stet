// carry [FILE] [--sheet SHEET] [--brief]
import cli
import io
import system
import ./reports { report, report_sheet_motion }
import ./sheet/mistakes { SheetError }
import ./sheets { SheetSitting }
import ./sittings { Sitting }

// Rules on each motion of a sitting, which it reads as JSON from FILE or standard input.
data Options {
  file: cli.File?,
  sheet: cli.File?,  // read the members and their votes from this CSV file, and not from the JSON
  brief: Bool,       // leave out the roll calls
}

Options is cli.Cli { file as "FILE", sheet as "--sheet SHEET" }

fn complain(exit_code: u8, message: Str) -> u8 {
  io.report(exit_code, "carry: {system.unquoted_line(message)}")
}

fn main() -> u8 {
  options = cli.read<Options>("carry") catch e { return cli.report(e) }
  reports = reports_for(options) catch e {
    return match e {
      io.Error(error) => complain(2, "{error}")
      SheetError(error) => {
        for mistake in error.mistakes { _ = complain(1, "{mistake}") }
        1
      }
      else => complain(1, "{e}")
    }
  }

  print_reports(reports)
}

// Reads the sitting that the options name, and returns a report for each of its motions.
fn reports_for(options: Options) -> List<Text> {
  input = io.reader_or_stdin(options.file?.path())
  has_roll_call = not options.brief
  if options.sheet is some(sheet) {
    sitting = SheetSitting.from_csv(input.read_all(), io.reader(sheet.path()).read_all())
    sitting.motions.map(motion => report_sheet_motion(sitting.roll, motion, has_roll_call))
  } else {
    sitting = Sitting.from_json(input.read_all())
    sitting.motions.map(motion => report(sitting.roll, motion, has_roll_call))
  }
}

fn print_reports(reports: [Text]) -> u8 {
  io.with_stdout(add => add(reports.join("\n{"=".repeat(80)}\n"))) catch e {
    return complain(3, "the output is incomplete: {e}")
  }

  0
}

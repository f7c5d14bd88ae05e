// carry [FILE] [--brief]
import cli
import io
import system
import ./reports { report }
import ./sittings { Sitting }

// Rules on each motion of a sitting, which it reads as JSON from FILE or standard input.
data Options {
  file: cli.File?,
  brief: Bool,  // leave out the roll calls
}

Options is cli.Cli { file as "FILE" }

fn complain(exit_code: u8, message: Str) -> u8 {
  io.report(exit_code, "carry: {system.unquoted_line(message)}")
}

fn main() -> u8 {
  options = cli.read<Options>("carry") catch e { return cli.report(e) }
  source = io.reader_or_stdin(options.file?.path()).read_all() catch e { return complain(2, "{e}") }
  sitting = Sitting.from_json(source) catch e { return complain(1, "{e}") }

  reports =
    sitting.motions.map(motion => report(sitting.roll, motion, has_roll_call: not options.brief))
  io.with_stdout(add => add(reports.join("\n{"=".repeat(80)}\n"))) catch e {
    return complain(3, "the output is incomplete: {e}")
  }

  0
}

// indemnity [FILE]
//
// Reads a programme as JSON, from the file or standard input, and prints its plan.
import cli
import indemnity { Programme }
import io
import json
import system
import ./report { report }

// Shares a ceiling of government cover among the objects that a museum borrows.
// Exits with 1 if an object is unplaceable, 2 for bad input, and 3 if the report can't be written.
data Options {
  file: cli.File?,  // the programme, as JSON (default: standard input)
}

Options is cli.Cli { file as "FILE" }

// Reads strictly, since a misspelled "limit" would otherwise leave a shipment without one.
fn read_programme(file: cli.File?) -> Programme {
  input = io.reader_or_stdin(file?.path())
  json.decode_strict<Programme>(input.read_all())
}

fn report_error(exit_code: u8, message: Str) -> u8 {
  io.report(exit_code, "indemnity: {system.unquoted_line(message)}")
}

fn main() -> u8 {
  // Given valid options, it reads the file that they name, and plans that programme.
  claim cli.read<Options> called
  claim after cli.read<Options>(_, _, _, _, _) returned options {
    read_programme(options.file) called
  }

  claim after read_programme(_) returned programme { indemnity.plan(programme) called }

  // Given a plan, it always tries to write, and it makes a report of no other plan.
  claim after indemnity.plan(_) returned _ { io.with_stdout called }
  claim before report(reported) { indemnity.plan(_) returned reported }

  // Once there's a plan, the exit code says whether its report was written and all have cover.
  claim every indemnity.plan(_) returned planned {
    all_placed = planned.awards.all(award => award.cover is not :unplaceable(_))
    if io.with_stdout returned _ {
      result == if all_placed { 0 } else { 1 }
    } else {
      result == 3
    }
  }

  // Bad input is never taken for success, and gets no report.
  claim if read_programme failed _ or indemnity.plan failed _ {
    result == 2 and io.with_stdout never called
  }

  options = cli.read<Options>("indemnity") catch e { return cli.report(e) }
  plan = indemnity.plan(read_programme(options.file)) catch e { return report_error(2, "{e}") }
  io.with_stdout(add => add(report(plan))) catch e {
    return report_error(3, "the report is incomplete: {e}")
  }

  unplaceable = plan.awards.count(award => award.cover is :unplaceable(_))
  if unplaceable == 0 { return 0 }
  report_error(1, "{unplaceable.with_noun("object is", "objects are")} unplaceable")
}

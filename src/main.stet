// card-claims [--json] [FILE]
//
// Reads a book from the named file or from standard input, and prints each merchant's statement.
must only panic explicitly

import cli
import io
import system
import ./books { Book }
import ./plans
import ./reports

// Divides merchants' upcoming card settlements among the contracts that claim them.
data Options {
  file: cli.FileOrDash?,  // a JSON book of receipts, contracts and refunds
  json: Bool,             // print JSON instead of tables
}

Options is cli.Cli { file as "FILE" }

// Prints the message on standard error, with any control characters escaped, and returns the code.
fn report_error(exit_code: u8, message: Str) -> u8 {
  io.report(exit_code, "card-claims: {system.unquoted_line(message)}")
}

fn main() -> u8 {
  // What's planned is the book that was read, and success means that its whole report was printed.
  claim before plans.plan(planned) {
    any Book.from_json(_) returned read_book { planned == read_book }
  }

  claim after cli.read<Options>(_) returned chosen {
    result != 0 or any plans.plan(_) returned planned {
      io.printed() == if chosen.json { reports.as_json(planned) } else { reports.as_text(planned) }
    }
  }

  options = cli.read<Options>("card-claims") catch e { return cli.report(e) }
  source = io.reader_or_stdin(options.file?.path()).read_all() catch e {
    return report_error(2, "{e}")
  }

  book = Book.from_json(source) catch e { return report_error(1, "{e}") }
  statements = plans.plan(book) catch e { return report_error(1, "{e}") }

  output = if options.json { reports.as_json(statements) } else { reports.as_text(statements) }
  io.with_stdout(add => add(output)) catch e {
    return report_error(3, "the output is incomplete: {e}")
  }

  0
}

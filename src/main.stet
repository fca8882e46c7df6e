// card-claims [--json] [--close DATE [--failed ID]... [--drop-old]] [FILE]
//
// Reads a book from the named file or from standard input, and prints each merchant's statement, or
// with --close the next book.
must only panic explicitly

import cli
import io
import system
import time { Date }
import ./books { Book }
import ./closing
import ./plans
import ./reports

// Divides merchants' upcoming card settlements among the contracts that claim them.
data Options {
  file: cli.FileOrDash?,  // a JSON book of receipts, contracts and refunds
  json: Bool,             // print JSON instead of tables
  close: Date?,           // take the payments before this date as made, and print the next book
  failed: List<Text>,     // with --close, the id of a contract whose payments didn't go through
  drop_old: Bool,         // with --close, leave out contracts that have ended and are owed nothing
}

Options is cli.Cli { file as "FILE", failed as "--failed ID" }

fn check_options(options: Options) {
  if options.close is not none { return }
  if not options.failed.is_empty() { fail cli.invalid("card-claims", "--failed needs --close") }
  if options.drop_old { fail cli.invalid("card-claims", "--drop-old needs --close") }
}

// The next book if the options say to close this one, and otherwise the report of its plan.
fn output_for(take book: Book, options: Options) -> Text {
  claim if succeeds and options.close is not none {
    any closing.close(_, _, _, _) returned next { result == next.to_json() }
  }

  claim if succeeds and options.close is none {
    any plans.plan(_) returned planned {
      result == if options.json { reports.as_json(planned) } else { reports.as_text(planned) }
    }
  }

  if options.close is some(date) {
    return closing.close(book, date, options.failed, options.drop_old).to_json()
  }

  statements = plans.plan(book)
  _ = take book  // A large report needs the memory.
  if options.json { reports.as_json(statements) } else { reports.as_text(statements) }
}

// Prints the message on standard error, with any control characters escaped, and returns the code.
fn report_error(exit_code: u8, message: Str) -> u8 {
  io.report(exit_code, "card-claims: {system.unquoted_line(message)}")
}

// Returns the exit code.
fn print_all(output: Str) -> u8 {
  claim if result == 0 { io.printed() == output }

  io.with_stdout(add => add(output)) catch e {
    return report_error(3, "the output is incomplete: {e}")
  }

  0
}

fn main() -> u8 {
  // What's planned is the book that was read, and success means that its whole report was printed.
  claim before plans.plan(planned) {
    any Book.from_json(_) returned read_book { planned == read_book }
  }

  claim after cli.read<Options>(_) returned chosen {
    result != 0 or chosen.close is not none or any plans.plan(_) returned planned {
      io.printed() == if chosen.json { reports.as_json(planned) } else { reports.as_text(planned) }
    }
  }

  // With --close, that book is closed as the options say, and success means that the whole of the
  // next one was printed.
  claim before closing.close(closed, date, failed, drop_old) {
    (any Book.from_json(_) returned read_book { closed == read_book })
      and any cli.read<Options>(_) returned chosen {
        chosen.close == date and chosen.failed == failed and chosen.drop_old == drop_old
      }
  }

  claim after cli.read<Options>(_) returned chosen {
    result != 0
      or chosen.close is none
      or any closing.close(_, _, _, _) returned next { io.printed() == next.to_json() }
  }

  options = cli.read<Options>("card-claims") catch e { return cli.report(e) }
  check_options(options) catch e { return cli.report(e) }
  source = io.reader_or_stdin(options.file?.path()).read_all() catch e {
    return report_error(2, "{e}")
  }

  book = Book.from_json(source) catch e { return report_error(1, "{e}") }
  output = output_for(book, options) catch e { return report_error(1, "{e}") }
  exit_code = print_all(output)

  // This joins `print_all`'s claim to `output_for`'s, which the prover doesn't do by itself.
  prove exit_code != 0 or io.printed() == output
  exit_code
}

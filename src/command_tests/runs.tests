// Runs the command on a book, and checks all that it prints and its exit code.
import server/scenarios { CommandResult, run_command }
import ../main { with_tool }
import ./book_texts { BookText }

pub fn expect_tables(book: BookText, tables: Str) {
  expect_result("", book, CommandResult { stdout: tables })
}

pub fn expect_next_book(options: Str, book: BookText, next: BookText) {
  expect_result(options, book, CommandResult { stdout: next.as_printed() })
}

// The command exits with 1, and prints nothing but this message.
pub fn expect_refusal(options: Str, book: BookText, message: Str) {
  expect_result(options, book, refused(message))
}

pub fn refused(message: Str) -> CommandResult {
  CommandResult { exit_code: 1, stderr: "card-claims: {message}\n" }
}

fn expect_result(options: Str, book: BookText, expected: CommandResult) {
  with_tool(() => {
    expect run_command(options, input: book.as_input()) == expected
  })
}

// Runs the command on a book, and checks all that it prints and its exit code.
import server/scenarios { CommandResult, run_command }
import ../main { with_tool }
import ./book_texts { BookText }

pub fn expect_tables(book: BookText, tables: Str) {
  expect_result("", book, CommandResult { stdout: tables })
}

fn expect_result(options: Str, book: BookText, expected: CommandResult) {
  with_tool(() => {
    expect run_command(options, input: book.as_input()) == expected
  })
}

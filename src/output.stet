// Prints the report, the totals or a statement, and saves the statements.
import io
import json
import ./contents { Contents, Row }
import ./listing
import ./report
import ./statements { Accounts }

fn json_line(contents: Contents, row: Row) -> Text {
  "{json.encode(report.entry(contents, row))}\n"
}

pub fn print_json(contents: Contents) {
  // It prints each row's entry once, and nothing else.
  claim if succeeds {
    io.printed() == contents.rows.flat_map(row => json_line(contents, row).bytes)
  }

  io.with_stdout(add => for row in contents.rows { add(json_line(contents, row)) })
}

pub fn print_listing(contents: Contents) {
  // It prints each row's lines once, and then the totals.
  claim if succeeds {
    io.printed()
      == range_list(0, contents.rows.size).flat_map(at => listing.of_row(contents, at).bytes)
        + listing.summary(contents.rows).bytes
  }

  print_rows(contents)
  io.with_stdout(add => add(listing.summary(contents.rows)))
}

fn print_rows(contents: Contents) {
  claim if succeeds {
    io.printed()
      == range_list(0, contents.rows.size).flat_map(at => listing.of_row(contents, at).bytes)
  }

  io.with_stdout(add => for at in 0..contents.rows.size { add(listing.of_row(contents, at)) })
}

// Prints the totals if no customer is named.
pub fn print_accounts(accounts: Accounts, customer: Text?) {
  claim if succeeds {
    io.printed()
      == if customer is some(name) {
        accounts.statement(name).bytes
      } else {
        accounts.totals().bytes
      }
  }

  text = if customer is some(name) { accounts.statement(name) } else { accounts.totals() }
  io.with_stdout(add => add(text))
}

pub fn save_statements(accounts: Accounts, folder: Path) {
  io.make_folders(folder)
  for name in accounts.customers.names() {
    io.save("{folder}/{name}.csv", accounts.statement(name))
  }
}

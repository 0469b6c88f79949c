// Prints the report, the totals or a statement, and saves the statements.
import io
import json
import ./outline { Outline, Row }
import ./listing
import ./report
import ./statements { Accounts }

fn json_line(outline: Outline, row: Row) -> Text { "{json.encode(report.entry(outline, row))}\n" }

pub fn print_json(outline: Outline) {
  // It prints each row's entry once, and nothing else.
  claim if succeeds {
    io.printed() == outline.rows.flat_map(row => json_line(outline, row).bytes)
  }

  io.with_stdout(add => for row in outline.rows { add(json_line(outline, row)) })
}

pub fn print_listing(outline: Outline) {
  // It prints each row's lines once, and then the totals.
  claim if succeeds {
    io.printed()
      == range_list(0, outline.rows.size).flat_map(at => listing.of_row(outline, at).bytes)
        + listing.summary(outline.rows).bytes
  }

  print_rows(outline)
  io.with_stdout(add => add(listing.summary(outline.rows)))
}

fn print_rows(outline: Outline) {
  claim if succeeds {
    io.printed()
      == range_list(0, outline.rows.size).flat_map(at => listing.of_row(outline, at).bytes)
  }

  io.with_stdout(add => for at in 0..outline.rows.size { add(listing.of_row(outline, at)) })
}

// Prints the totals if no customer is named.
pub fn print_accounts(accounts: Accounts, customer: Text?) {
  claim if succeeds {
    io.printed()
      == if customer is some(name) {
        accounts.statement(name).bytes
      } else {
        accounts.totals().bytes
      }
  }

  text = if customer is some(name) { accounts.statement(name) } else { accounts.totals() }
  io.with_stdout(add => add(text))
}

pub fn save_statements(accounts: Accounts, folder: Path) {
  io.make_folders(folder)
  for name in accounts.customers.names() {
    io.save("{folder}/{name}.csv", accounts.statement(name))
  }
}

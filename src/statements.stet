// Sorts the lines by whose they are, and writes each customer's statement, and the totals, as CSV.
import csv
import printf
import time
import ./customers { Customers, Owner, any_fits }
import ./lines { Fate, Line }

const statement_heading = "sender,recipient,carrier,status,segments,accepted,attempts,done,reason\n"

const totals_heading =
  "customer,texts,delivered,pending,incomplete,unresolved,failed,unsent,accepted\n"

pub type Accounts { pub readonly customers: Customers, by_owner: Map<Owner, List<Line>> }
  claim every owner, own in @by_owner {
    every line in own { @customers.owner_of(line.sender) == owner }
  }

pub fn accounts(take customers: Customers, take all: List<Line>) -> Accounts {
  claim identical(result.customers, customers)

  // Each line goes to its sender's owner, once and in order.
  claim every owner: Owner {
    result.lines_of(owner) == all.filter(line => customers.owner_of(line.sender) == owner)
  }

  var by_owner = Map<Owner, List<Line>>()
  for line in take all {
    by_owner.get_or_insert(customers.owner_of(line.sender), []).push(line)
  }

  Accounts { customers, by_owner }
}

// A statement and its row of the totals both get their lines from here.
fn Accounts.lines_of(self, owner: Owner) -> [Line] {
  // A customer is shown only its own senders' texts, and nobody else is shown those.
  claim every line in result {
    every name, senders in @customers.senders {
      any_fits(senders, line.sender) == (owner == :customer(name))
    }
  }

  @by_owner.get(owner) else []
}

pub fn Accounts.statement(self, name: Str) -> Text {
  claim result.bytes
    == statement_heading.bytes
      + @lines_of(:customer(name)).flat_map(line => row(line_cells(line)).bytes)

  var text: Text = statement_heading
  for line in @lines_of(:customer(name)) { text.add(row(line_cells(line))) }
  text
}

fn line_cells(line: Line) -> List<Text> {
  [
    line.sender,
    line.recipient,
    line.carrier,
    if line.fate is :sent(status) { status.name } else { "unsent" },
    "{line.segment_count}",
    "{line.accepted}",
    "{line.group.attempts.size}",
    if line.done is some(moment) { to_the_minute(moment) } else { "" },
    line.reason else "",
  ]
}

fn to_the_minute(moment: Moment) -> Text {
  clock = time.time_of_day(moment)
  "{time.date(moment)} {clock.hour.zero_pad(2)}:{clock.minute.zero_pad(2)}"
}

pub fn Accounts.totals(self) -> Text {
  var text: Text = totals_heading
  for name in @customers.names() { text.add(row(total_cells(name, @lines_of(:customer(name))))) }

  unlisted =
    @by_owner.keys().filter_map(owner => if owner is :nobody(sender) { sender } else { none })
  for sender in unlisted.sorted() {
    text.add(row(total_cells("({sender})", @lines_of(:nobody(sender)))))
  }

  text
}

fn total_cells(label: Str, own: [Line]) -> List<Text> {
  [
    label,
    "{own.size}",
    count_of(own, :sent(:delivered)),
    count_of(own, :sent(:pending)),
    count_of(own, :sent(:incomplete)),
    count_of(own, :sent(:unresolved)),
    count_of(own, :sent(:failed)),
    count_of(own, :unsent),
    "{own.sum(line => Int(line.accepted))}",
  ]
}

fn count_of(own: [Line], fate: Fate) -> Text { "{own.count(line => line.fate == fate)}" }

// Addresses and error codes come from outside, and could hold line breaks or terminal escapes.
fn row(cells: [Text]) -> Text {
  var text = ""
  csv.add_exact_row(edit text, cells.map(cell => printf.replace_control_chars(cell)), ',', :lf)
  text
}

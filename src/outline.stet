// Decides what the report lists, and in what order. A row is small, so all of them can be held and
// reasoned about, while the entries that spell them out are made one at a time.
import ./grouping
import ./messages { Message }
import ./outcomes { Ledger }
import ./throttling { Throttled }
import ./traffic { Traffic }

// The numbers are positions in the traffic's lists.
pub type Row =
  | message(Message)
  | throttled(Throttled)
  | unmatched_receipt(Size)
  | unmatched_reply(Size)
  | problem(Size)

pub type Outline {
  pub readonly seen: Traffic,
  pub readonly ledger: Ledger,
  pub readonly rows: List<Row>,
}
  claim outcomes.is_settled(@ledger, @seen.submissions, @seen.receipts)
  claim every row in @rows { is_true_of(@seen, @ledger, row) }

  // Nothing disappears, and nothing is listed twice.
  claim every item: Item {
    times_listed(@rows, @ledger, item) == Int(was_seen(@seen, item))
  }

// Something that the report has to account for, by its position in the traffic.
type Item = submission(Size) | receipt(Size) | stray_reply(Size) | problem(Size)

// A submission without content isn't a message. It only keeps its identifier from others.
spec fn was_seen(seen: Traffic, item: Item) -> Bool {
  match item {
    :submission(at) => at < seen.submissions.size and seen.submissions[at].content is not none
    :receipt(at) => at < seen.receipts.size
    :stray_reply(at) => at < seen.stray_replies.size
    :problem(at) => at < seen.problems.size
  }
}

spec fn times_listed(rows: [Row], ledger: Ledger, item: Item) -> Int {
  rows.sum(row => times_in_row(row, ledger, item))
}

// A message lists its submissions, and the receipts that are credited to each.
spec fn times_in_row(row: Row, ledger: Ledger, item: Item) -> Int {
  match (row, item) {
    (:message(it), :submission(at)) => it.group.attempts.count(member => member == at)
    (:message(it), :receipt(at)) =>
      it.group.attempts.sum(member => ledger.times_credited(member, at))
    (:throttled(it), :submission(at)) => Int(it.at == at)
    (:unmatched_receipt(own), :receipt(at)) => Int(own == at)
    (:unmatched_reply(own), :stray_reply(at)) => Int(own == at)
    (:problem(own), :problem(at)) => Int(own == at)
    else => 0
  }
}

pub spec fn is_true_of(seen: Traffic, ledger: Ledger, row: Row) -> Bool {
  match row {
    :message(message) => messages.is_judged(seen.submissions, seen.receipts, ledger, message)
    :throttled(attempt) => attempt.at < seen.submissions.size
      and throttling.is_throttled_attempt(seen.submissions[attempt.at])
      and if attempt.is_resubmitted { throttling.was_sent_again(seen.submissions, attempt.at) }
    :unmatched_receipt(at) => not is_under_message(seen, ledger, at)
    :unmatched_reply(_) | :problem(_) => true
  }
}

pub spec fn is_under_message(seen: Traffic, ledger: Ledger, receipt: Size) -> Bool {
  ledger.fits.get(receipt) is some(:only(one)) and seen.submissions.get(one)?.content is not none
}

pub fn of(take seen: Traffic) -> Outline {
  proved require seen.is_sound()
  claim identical(result.seen, seen)

  (ledger, texts) = message_rows(seen)
  var rows = texts
  rows.append(throttled_rows(seen))
  rows.append(unmatched_receipt_rows(seen, ledger))
  rows.append(other_rows(seen))
  Outline { seen, ledger, rows }
}

fn message_rows(seen: Traffic) -> (Ledger, List<Row>) {
  proved require seen.is_sound()
  claim outcomes.is_settled(result.0, seen.submissions, seen.receipts)
  claim every row in result.1 { is_true_of(seen, result.0, row) }
  claim every item: Item {
    times_listed(result.1, result.0, item) == Int(match item {
      :submission(at) =>
        at < seen.submissions.size and grouping.belongs_in_message(seen.submissions[at])
      :receipt(at) => is_under_message(seen, result.0, at)
      else => false
    })
  }

  findings = messages.follow(seen.submissions, seen.receipts)
  rows = findings.messages.map(message => Row.message(message))
  prove every at: Size {
    times_listed(rows, findings.ledger, :submission(at))
      == findings.messages.sum(message => message.group.attempts.count(member => member == at))
  }

  prove every at: Size {
    times_listed(rows, findings.ledger, :receipt(at))
      == Int(is_under_message(seen, findings.ledger, at))
  } by {
    listed_with_its_submission(seen, findings.ledger, rows, at)
  }

  (take findings.ledger, rows)
}

fn throttled_rows(seen: Traffic) -> List<Row> {
  claim every ledger: Ledger {
    every row in result { is_true_of(seen, ledger, row) }
  }

  claim every ledger: Ledger, item: Item {
    times_listed(result, ledger, item) == Int(
      item is :submission(at)
        and at < seen.submissions.size
        and throttling.is_throttled_attempt(seen.submissions[at])
    )
  }

  throttling.attempts(seen.submissions).map(attempt => Row.throttled(attempt))
}

fn unmatched_receipt_rows(seen: Traffic, ledger: Ledger) -> List<Row> {
  claim every row in result { is_true_of(seen, ledger, row) }
  claim every item: Item {
    times_listed(result, ledger, item) == Int(
      item is :receipt(at) and at < ledger.fits.size and not is_under_message(seen, ledger, at)
    )
  }

  var rows = List<Row>()
  for at, fit in ledger.fits {
    if fit is :only(one) and seen.submissions[one].content is not none { continue }
    rows.push(:unmatched_receipt(at))
  }

  rows
}

fn other_rows(seen: Traffic) -> List<Row> {
  claim every ledger: Ledger {
    every row in result { is_true_of(seen, ledger, row) }
  }

  claim every ledger: Ledger, item: Item {
    times_listed(result, ledger, item)
      == Int(item is :stray_reply(_) | :problem(_) and was_seen(seen, item))
  }

  var rows = List<Row>()
  for at in 0..seen.stray_replies.size {
    invariant every ledger: Ledger, item: Item {
      times_listed(rows, ledger, item) == Int(item is :stray_reply(one) and one < at)
    }

    rows.push(:unmatched_reply(at))
  }

  for at in 0..seen.problems.size {
    invariant every ledger: Ledger, item: Item {
      times_listed(rows, ledger, item) == Int(
        (item is :stray_reply(_) and was_seen(seen, item)) or (item is :problem(one) and one < at)
      )
    }

    rows.push(:problem(at))
  }

  rows
}

// A receipt is under the messages as often as the submission that it's credited to.
proof fn listed_with_its_submission(seen: Traffic, ledger: Ledger, rows: [Row], at: Size) {
  require outcomes.is_settled(ledger, seen.submissions, seen.receipts)
  require every row in rows { row is :message(_) }
  decreases rows.size
  claim times_listed(rows, ledger, :receipt(at))
    == if ledger.fits.get(at) is some(:only(one)) {
      times_listed(rows, ledger, :submission(one))
    } else {
      0
    }
}

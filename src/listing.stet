// Writes the report's entries for a person to read.
import printf
import ./outline { Outline, Row }
import ./messages { Status }
import ./report { Attempt, Entry, Location, MessageEntry, ReceiptEntry, ThrottledEntry }

table heading(row: Row) -> Str {
  :message(_)           => "Messages"
  :throttled(_)         => "Throttled attempts"
  :unmatched_receipt(_) => "Unmatched receipts"
  :unmatched_reply(_)   => "Unmatched replies"
  :problem(_)           => "Problems"
}

// Returns the lines of the row at `at`, after a heading if it's the first of its kind.
pub fn of_row(outline: Outline, at: Int) -> Text {
  claim result.ends_with(indented(describe(report.entry(outline, outline.rows[at]))))

  row = outline.rows[at]
  lines = indented(describe(report.entry(outline, row)))
  if at == 0 { return "{heading(row)}\n{lines}" }
  if heading(outline.rows[at - 1]) == heading(row) { lines } else { "\n{heading(row)}\n{lines}" }
}

// Addresses and identifiers come from outside, and could hold line breaks or terminal escapes.
fn indented(lines: [Text]) -> Text {
  claim result.bytes == lines.flat_map(line => "  {printf.replace_control_chars(line)}\n".bytes)

  var text = ""
  for line in lines { text.add("  {printf.replace_control_chars(line)}\n") }
  text
}

pub fn summary(rows: [Row]) -> Text {
  counts = Status.all.map(status => {
    "{rows.count(row => row is :message(message) and message.status == status)} {status.name}"
  })

  total = rows.count(row => row is :message(_))
  gap = if rows.is_empty() { "" } else { "\n" }
  "{gap}{total.with_noun("message", "messages")}: {counts.join(", ")}\n"
}

fn describe(entry: Entry) -> List<Text> {
  // A message's first word is its status, and each of its submissions and receipts has a line.
  claim if entry is :message(message) {
    result.size > 0
      and result[0].starts_with("{message.status.name} ")
      and result.size
        == 1
          + Int(message.tangled)
          + message.missing_segments.size
          + message.submissions.sum(attempt => 1 + attempt.receipts.size)
  } else {
    result.size == 1
  }

  match entry {
    :message(message) => message_lines(message)
    :throttled(throttled) => [throttled_line(throttled)]
    :unmatched_receipt(unmatched) => {
      fits = unmatched.fits.map(at => place(at)).join(" and ")
      reason = match unmatched.reason {
        :no_submission => "fits no submission"
        :ambiguous => "unresolved, since it fits both {fits}"
        :unusable_id => "has no identifier in the profile's notation"
        :submission_not_read => "its submission wasn't read, see {fits}"
        :too_early => "came before {fits} was sent, so it's for an older text"
        :other_phone => "names another phone, so it isn't for {fits}"
      }

      ["{unmatched.carrier}  {receipt_line(unmatched.receipt)}  {reason}"]
    }
    :unmatched_reply(reply) => {
      details = exchange(reply.at, reply.sequence, reply.id, reply.command_status)
      ["{reply.carrier}  {details}"]
    }
    :problem(problem) => ["{place(problem.at)}  {problem.message}"]
  }
}

fn message_lines(message: MessageEntry) -> List<Text> {
  status = message.status.name.pad_end(10)
  var lines: List<Text> = ["{status}  {message.carrier}  {message.sender} -> {message.recipient}"]
  if message.tangled {
    lines.push("  these are segments of several texts that share a reference")
  }

  for attempt in message.submissions {
    lines.push("  {attempt.segment}/{message.segment_count} {attempt_line(attempt)}")
    for receipt in attempt.receipts { lines.push("      receipt {receipt_line(receipt)}") }
  }

  for number in message.missing_segments {
    lines.push("  {number}/{message.segment_count} missing")
  }

  lines
}

fn attempt_line(attempt: Attempt) -> Text {
  details = exchange(attempt.at, attempt.sequence, attempt.id, attempt.command_status)
  "{attempt.outcome.name}  {details}"
}

fn throttled_line(entry: ThrottledEntry) -> Text {
  fate = if entry.resubmitted { "resubmitted" } else { "not resubmitted" }
  "{entry.carrier}  {entry.sender} -> {entry.recipient}  {entry.segment}/{entry.segment_count}"
    + "  {place(entry.at)} seq {entry.sequence}  {fate}"
}

fn exchange(at: Location, sequence: u32, id: Text?, command_status: u32?) -> Text {
  status = command_status.map(code => "0x{Int(code).hex(2)}")
  "{place(at)} seq {sequence}{labeled("id", id)}{labeled("status", status)}"
}

fn receipt_line(receipt: ReceiptEntry) -> Text {
  "{place(receipt.at)}{labeled("id", receipt.id)}{labeled("stat", receipt.state)}"
    + labeled("err", receipt.error)
}

fn labeled(label: Str, value: Text?) -> Text {
  if value is some(given) { " {label} {given}" } else { "" }
}

fn place(at: Location) -> Text { "{at.file}@{at.offset}" }

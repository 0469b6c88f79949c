// Writes the report's entries for a person to read.
import printf
import ./messages { Status }
import ./report { Attempt, Entry, Location, MessageEntry, ReceiptEntry, ThrottledEntry }

pub type Listing { heading: Text = "", counts: Map<Status, Int> = Map() }

pub fn Listing.new() -> Listing { Listing {} }

// Returns the entry's lines, after a heading if it's the first of its kind.
pub fn Listing.add(edit self, entry: Entry) -> Text {
  if entry is :message(message) { @counts.increment(message.status) }
  (heading, lines) = describe(entry)
  var text = ""
  if heading != @heading {
    text = if @heading.is_empty() { "{heading}\n" } else { "\n{heading}\n" }
    @heading = heading
  }

  // Addresses and identifiers come from outside, and could hold line breaks or terminal escapes.
  for line in lines { text.add("  {printf.replace_control_chars(line)}\n") }
  text
}

pub fn Listing.summary(self) -> Text {
  counts = Status.all.map(status => "{@counts.get(status) else 0} {status.name}").join(", ")
  gap = if @heading.is_empty() { "" } else { "\n" }
  "{gap}{@counts.values().sum().with_noun("message", "messages")}: {counts}\n"
}

fn describe(entry: Entry) -> (Text, List<Text>) {
  match entry {
    :message(message) => ("Messages", message_lines(message))
    :throttled(throttled) => ("Throttled attempts", [throttled_line(throttled)])
    :unmatched_receipt(unmatched) => {
      fits = unmatched.fits.map(at => place(at)).join(" and ")
      reason = match unmatched.reason {
        :no_submission => "fits no submission"
        :ambiguous => "unresolved, since it fits both {fits}"
        :unusable_id => "has no identifier in the profile's notation"
        :submission_not_read => "its submission is missing or damaged, see {fits}"
      }

      ("Unmatched receipts", ["{unmatched.carrier}  {receipt_line(unmatched.receipt)}  {reason}"])
    }
    :unmatched_reply(reply) => {
      details = exchange(reply.at, reply.sequence, reply.id, reply.command_status)
      ("Unmatched replies", ["{reply.carrier}  {details}"])
    }
    :problem(problem) => ("Problems", ["{place(problem.at)}  {problem.message}"])
  }
}

fn message_lines(message: MessageEntry) -> List<Text> {
  status = message.status.name.pad_end(10)
  var lines: List<Text> = ["{status}  {message.carrier}  {message.sender} -> {message.recipient}"]
  if message.tangled {
    lines.push("  these are segments of several texts that share a reference")
  }

  for attempt in message.submissions {
    lines.push("  {attempt.segment}/{message.segment_count} {attempt_line(attempt)}")
    for receipt in attempt.receipts { lines.push("      receipt {receipt_line(receipt)}") }
  }

  for number in message.missing_segments {
    lines.push("  {number}/{message.segment_count} missing")
  }

  lines
}

fn attempt_line(attempt: Attempt) -> Text {
  details = exchange(attempt.at, attempt.sequence, attempt.id, attempt.command_status)
  "{attempt.outcome.name}  {details}"
}

fn throttled_line(entry: ThrottledEntry) -> Text {
  fate = if entry.resubmitted { "resubmitted" } else { "not resubmitted" }
  "{entry.carrier}  {entry.sender} -> {entry.recipient}  {entry.segment}/{entry.segment_count}"
    + "  {place(entry.at)} seq {entry.sequence}  {fate}"
}

fn exchange(at: Location, sequence: u32, id: Text?, command_status: u32?) -> Text {
  status = command_status.map(code => "0x{Int(code).hex(2)}")
  "{place(at)} seq {sequence}{labeled("id", id)}{labeled("status", status)}"
}

fn receipt_line(receipt: ReceiptEntry) -> Text {
  "{place(receipt.at)}{labeled("id", receipt.id)}{labeled("stat", receipt.state)}"
    + labeled("err", receipt.error)
}

fn labeled(label: Str, value: Text?) -> Text {
  if value is some(given) { " {label} {given}" } else { "" }
}

fn place(at: Location) -> Text { "{at.file}@{at.offset}" }

// Spells out each row of the report as an entry, whose fields are also the JSON output's.
import json { Json }
import ./contents { Contents, Row }
import ./messages { Message, Status }
import ./outcomes { Ledger, Outcome }
import ./submissions { Place }
import ./throttling { Throttled }
import ./traffic { StrayReply, Traffic }

pub type Entry =
  | message(MessageEntry)
  | throttled(ThrottledEntry)
  | unmatched_receipt(UnmatchedReceipt)
  | unmatched_reply(UnmatchedReply)
  | problem(ProblemEntry)

pub Entry is Json { tag = :member("kind") }

pub data Location { file: Text, offset: Int }

pub data MessageEntry {
  status: Status,
  carrier: Text,
  sender: Text,
  recipient: Text,
  segment_count: Int,
  missing_segments: List<Int>,
  tangled: Bool,
  submissions: List<Attempt>,
}

pub data Attempt {
  segment: Int,
  outcome: Outcome,
  at: Location,
  sequence: u32,
  id: Text?,
  command_status: u32?,
  receipts: List<ReceiptEntry>,
}

pub data ReceiptEntry { at: Location, id: Text?, state: Text?, error: Text? }

pub data ThrottledEntry {
  carrier: Text,
  sender: Text,
  recipient: Text,
  segment: Int,
  segment_count: Int,
  at: Location,
  sequence: u32,
  resubmitted: Bool,
}

pub type Reason = no_submission | ambiguous | unusable_id | submission_not_read

pub data UnmatchedReceipt {
  reason: Reason,
  carrier: Text,
  receipt: ReceiptEntry,
  fits: List<Location>,
}

pub data UnmatchedReply {
  carrier: Text,
  at: Location,
  sequence: u32,
  id: Text?,
  command_status: u32?,
}

pub data ProblemEntry { at: Location, message: Text }

pub fn entry(contents: Contents, row: Row) -> Entry {
  seen = contents.seen
  match row {
    :message(message) => :message(message_entry(seen, contents.ledger, message))
    :throttled(throttled) => :throttled(throttled_entry(seen, throttled))
    :unmatched_receipt(at) => :unmatched_receipt(unmatched_receipt(seen, contents.ledger, at))
    :unmatched_reply(at) => :unmatched_reply(unmatched_reply(seen, seen.stray_replies[at]))
    :problem(at) => {
      problem = seen.problems[at]
      :problem(ProblemEntry { at: locate(seen, problem.place), message: problem.message })
    }
  }
}

fn message_entry(seen: Traffic, ledger: Ledger, message: Message) -> MessageEntry {
  first = seen.submissions[message.group.attempts[0]]
  content = first.content else panic("a group's submissions have content")
  attempts = message.group.attempts.map(at => attempt(seen, ledger, at))
  var missing_segments = List<Int>()
  for number in 1..=Int(message.segment_count) {
    if not attempts.any(each => each.segment == number) { missing_segments.push(number) }
  }

  MessageEntry {
    status: message.status,
    carrier: carrier_at(seen, first.place),
    sender: content.sender,
    recipient: content.recipient,
    segment_count: message.segment_count,
    missing_segments,
    tangled: message.group.is_tangled,
    submissions: attempts.sorted_by(each => each.segment),
  }
}

fn attempt(seen: Traffic, ledger: Ledger, at: Size) -> Attempt {
  submission = seen.submissions[at]
  Attempt {
    segment: submission.segment(),
    outcome: ledger.outcomes[at],
    at: locate(seen, submission.place),
    sequence: submission.sequence,
    id: submission.answer.id(),
    command_status: submission.answer.refusal_status(),
    receipts: ledger.credited[at].map(receipt => receipt_entry(seen, receipt)),
  }
}

fn throttled_entry(seen: Traffic, throttled: Throttled) -> ThrottledEntry {
  submission = seen.submissions[throttled.at]
  content = submission.content else panic("a throttled attempt has content")
  ThrottledEntry {
    carrier: carrier_at(seen, submission.place),
    sender: content.sender,
    recipient: content.recipient,
    segment: submission.segment(),
    segment_count: submission.segment_count(),
    at: locate(seen, submission.place),
    sequence: submission.sequence,
    resubmitted: throttled.is_resubmitted,
  }
}

fn unmatched_receipt(seen: Traffic, ledger: Ledger, at: Int) -> UnmatchedReceipt {
  receipt = seen.receipts[at]
  (reason, fits): (Reason, List<Size>) = match ledger.fits[at] {
    :nothing => (if receipt.keys.is_empty() { :unusable_id } else { :no_submission }, [])
    :several(a, b) => (:ambiguous, [a, b])
    :only(one) => (:submission_not_read, [one])
  }

  UnmatchedReceipt {
    reason,
    carrier: carrier_at(seen, receipt.place),
    receipt: receipt_entry(seen, at),
    fits: fits.map(one => locate(seen, seen.submissions[one].place)),
  }
}

fn unmatched_reply(seen: Traffic, reply: StrayReply) -> UnmatchedReply {
  UnmatchedReply {
    carrier: carrier_at(seen, reply.place),
    at: locate(seen, reply.place),
    sequence: reply.sequence,
    id: reply.answer.id(),
    command_status: reply.answer.refusal_status(),
  }
}

fn receipt_entry(seen: Traffic, at: Int) -> ReceiptEntry {
  receipt = seen.receipts[at]
  ReceiptEntry {
    at: locate(seen, receipt.place),
    id: receipt.id,
    state: receipt.state,
    error: receipt.error,
  }
}

fn locate(seen: Traffic, place: Place) -> Location {
  Location { file: seen.files[place.file].name, offset: place.offset }
}

fn carrier_at(seen: Traffic, place: Place) -> Text { seen.files[place.file].carrier.name }

// Spells out each row of the report as an entry, whose fields are also the JSON output's.
import json { Json }
import ./outline { Outline, Row }
import ./messages { Message, Status }
import ./outcomes { Ledger, Outcome }
import ./submissions { Place }
import ./throttling { Throttled }
import ./traffic { StrayReply, Traffic }

pub type Entry =
  | message(MessageEntry)
  | throttled(ThrottledEntry)
  | unmatched_receipt(UnmatchedReceipt)
  | unmatched_reply(UnmatchedReply)
  | problem(ProblemEntry)

pub Entry is Json { tag = :member("kind") }

pub data Location { file: Text, offset: Int }

pub data MessageEntry {
  status: Status,
  carrier: Text,
  sender: Text,
  recipient: Text,
  segment_count: Int,
  missing_segments: List<Int>,
  tangled: Bool,
  submissions: List<Attempt>,
}

pub data Attempt {
  segment: Int,
  outcome: Outcome,
  at: Location,
  sequence: u32,
  id: Text?,
  command_status: u32?,
  receipts: List<ReceiptEntry>,
}

pub data ReceiptEntry { at: Location, id: Text?, state: Text?, error: Text? }

pub data ThrottledEntry {
  carrier: Text,
  sender: Text,
  recipient: Text,
  segment: Int,
  segment_count: Int,
  at: Location,
  sequence: u32,
  resubmitted: Bool,
}

pub type Reason =
  | no_submission
  | ambiguous
  | unusable_id
  | submission_not_read
  | too_early
  | other_phone

pub data UnmatchedReceipt {
  reason: Reason,
  carrier: Text,
  receipt: ReceiptEntry,
  fits: List<Location>,
}

pub data UnmatchedReply {
  carrier: Text,
  at: Location,
  sequence: u32,
  id: Text?,
  command_status: u32?,
}

pub data ProblemEntry { at: Location, message: Text }

// The entry says what the row stands for, and leaves out none of its submissions or receipts.
pub spec fn shows(shown: Entry, outline: Outline, row: Row) -> Bool {
  seen = outline.seen
  match (shown, row) {
    (:message(it), :message(text)) => shows_message(it, seen, outline.ledger, text)
    (:throttled(it), :throttled(attempt)) => seen.submissions.get(attempt.at) is some(submission)
      and shows_place(it.at, seen, submission.place)
      and it.resubmitted == attempt.is_resubmitted
    (:unmatched_receipt(it), :unmatched_receipt(at)) => shows_receipt(it.receipt, seen, at)
      and (it.reason == :ambiguous) == (outline.ledger.fits.get(at) is some(:several(_, _)))
    (:unmatched_reply(it), :unmatched_reply(at)) =>
      seen.stray_replies.get(at) is some(reply) and shows_place(it.at, seen, reply.place)
    (:problem(it), :problem(at)) => seen.problems.get(at) is some(problem)
      and shows_place(it.at, seen, problem.place)
      and it.message == problem.message
    else => false
  }
}

spec fn shows_message(shown: MessageEntry, seen: Traffic, ledger: Ledger, text: Message) -> Bool {
  shown.status == text.status
    and shown.segment_count == text.segment_count
    and shown.tangled == text.group.is_tangled
    and (any at in text.group.attempts {
      seen.submissions.get(at) is some(submission)
        and submission.content is some(content)
        and seen.files.get(submission.place.file)?.carrier.name == shown.carrier
        and content.sender == shown.sender
        and content.recipient == shown.recipient
    })
    and any order: List<Size> {
      is_permutation(order, text.group.attempts)
        and shown.submissions.size == order.size
        and every i, at in order { shows_attempt(shown.submissions[i], seen, ledger, at) }
    }
}

spec fn shows_attempt(shown: Attempt, seen: Traffic, ledger: Ledger, at: Size) -> Bool {
  seen.submissions.get(at) is some(submission)
    and ledger.credited.get(at) is some(own)
    and shows_place(shown.at, seen, submission.place)
    and shown.segment == submission.segment()
    and ledger.outcomes.get(at) == shown.outcome
    and shown.receipts.size == own.size
    and every i, receipt in own { shows_receipt(shown.receipts[i], seen, receipt) }
}

spec fn shows_receipt(shown: ReceiptEntry, seen: Traffic, at: Size) -> Bool {
  seen.receipts.get(at) is some(receipt)
    and shows_place(shown.at, seen, receipt.place)
    and shown.id == receipt.id
    and shown.state == receipt.state
    and shown.error == receipt.error
}

spec fn shows_place(shown: Location, seen: Traffic, place: Place) -> Bool {
  seen.files.get(place.file)?.name == shown.file and shown.offset == place.offset
}

pub fn entry(outline: Outline, row: Row) -> Entry {
  claim shows(result, outline, row)

  // The status that goes out is the one that was proved.
  claim if outline.rows.has(row) and row is :message(text) and result is :message(shown) {
    spec seen = outline.seen
    (if shown.status == :delivered {
      messages.is_confirmed(seen.submissions, seen.receipts, text.group)
    })
      and if shown.status == :failed {
        messages.is_lost(seen.submissions, seen.receipts, text.group)
      }
  }

  seen = outline.seen
  match row {
    :message(message) => :message(message_entry(seen, outline.ledger, message))
    :throttled(throttled) => :throttled(throttled_entry(seen, throttled))
    :unmatched_receipt(at) => :unmatched_receipt(unmatched_receipt(seen, outline.ledger, at))
    :unmatched_reply(at) => :unmatched_reply(unmatched_reply(seen, seen.stray_replies[at]))
    :problem(at) => {
      problem = seen.problems[at]
      :problem(ProblemEntry { at: locate(seen, problem.place), message: problem.message })
    }
  }
}

fn message_entry(seen: Traffic, ledger: Ledger, message: Message) -> MessageEntry {
  claim shows_message(result, seen, ledger, message)

  first = seen.submissions[message.group.attempts[0]]
  content = first.content else panic("a group's submissions have content")
  in_order = message.group.attempts.sorted_by(at => seen.submissions[at].segment())
  attempts = in_order.map(at => attempt(seen, ledger, at))
  var missing_segments = List<Int>()
  for number in 1..=Int(message.segment_count) {
    if not attempts.any(each => each.segment == number) { missing_segments.push(number) }
  }

  MessageEntry {
    status: message.status,
    carrier: carrier_at(seen, first.place),
    sender: content.sender,
    recipient: content.recipient,
    segment_count: message.segment_count,
    missing_segments,
    tangled: message.group.is_tangled,
    submissions: attempts,
  }
}

fn attempt(seen: Traffic, ledger: Ledger, at: Size) -> Attempt {
  claim shows_attempt(result, seen, ledger, at)

  submission = seen.submissions[at]
  Attempt {
    segment: submission.segment(),
    outcome: ledger.outcomes[at],
    at: locate(seen, submission.place),
    sequence: submission.sequence,
    id: submission.answer.id(),
    command_status: submission.answer.refusal_status(),
    receipts: ledger.credited[at].map(receipt => receipt_entry(seen, receipt)),
  }
}

fn throttled_entry(seen: Traffic, throttled: Throttled) -> ThrottledEntry {
  submission = seen.submissions[throttled.at]
  content = submission.content else panic("a throttled attempt has content")
  ThrottledEntry {
    carrier: carrier_at(seen, submission.place),
    sender: content.sender,
    recipient: content.recipient,
    segment: submission.segment(),
    segment_count: submission.segment_count(),
    at: locate(seen, submission.place),
    sequence: submission.sequence,
    resubmitted: throttled.is_resubmitted,
  }
}

fn unmatched_receipt(seen: Traffic, ledger: Ledger, at: Size) -> UnmatchedReceipt {
  receipt = seen.receipts[at]
  (reason, fits): (Reason, List<Size>) = match ledger.fits[at] {
    :nothing => (if receipt.keys.is_empty() { :unusable_id } else { :no_submission }, [])
    :several(a, b) => (:ambiguous, [a, b])
    :only(one) => (:submission_not_read, [one])
    :too_early(one) => (:too_early, [one])
    :other_phone(one) => (:other_phone, [one])
  }

  UnmatchedReceipt {
    reason,
    carrier: carrier_at(seen, receipt.place),
    receipt: receipt_entry(seen, at),
    fits: fits.map(one => locate(seen, seen.submissions[one].place)),
  }
}

fn unmatched_reply(seen: Traffic, reply: StrayReply) -> UnmatchedReply {
  UnmatchedReply {
    carrier: carrier_at(seen, reply.place),
    at: locate(seen, reply.place),
    sequence: reply.sequence,
    id: reply.answer.id(),
    command_status: reply.answer.refusal_status(),
  }
}

fn receipt_entry(seen: Traffic, at: Size) -> ReceiptEntry {
  receipt = seen.receipts[at]
  ReceiptEntry {
    at: locate(seen, receipt.place),
    id: receipt.id,
    state: receipt.state,
    error: receipt.error,
  }
}

fn locate(seen: Traffic, place: Place) -> Location {
  Location { file: seen.files[place.file].name, offset: place.offset }
}

fn carrier_at(seen: Traffic, place: Place) -> Text { seen.files[place.file].carrier.name }

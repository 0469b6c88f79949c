// The terms in which traffic.stet's claims say what's read from a file.
part of traffic

// The PDU at `at` has the submission's sequence number, and is on the same connection.
spec fn can_answer(bytes: [u8], at: Int, submission: Submission) -> Bool {
  recording.is_whole(bytes, at)
    and recording.sequence_at(bytes, at) == submission.sequence
    and recording.stays_connected(bytes, submission.place.offset, at)
}

// This is a successful submit_sm_resp. A submit_multi_resp or a data_sm_resp only stands for its
// own text, which has no content.
spec fn accepts(bytes: [u8], at: Int, submission: Submission) -> Bool {
  command = recording.command_at(bytes, at)
  is_itself = submission.content is none and submission.place.offset == at
  recording.status_at(bytes, at) == 0
    and (command == 0x8000_0004
      or (is_itself and (command == 0x8000_0021 or command == 0x8000_0103)))
}

// A submit_sm_resp gives any of these answers, and a generic_nack only a refusal.
spec fn gives_answer(bytes: [u8], at: Int, submission: Submission) -> Bool {
  command = recording.command_at(bytes, at)
  status = recording.status_at(bytes, at)
  is_reply = command == 0x8000_0004 or command == 0x8000_0000
  match submission.answer {
    :accepted(_) => accepts(bytes, at, submission)
    :throttled => is_reply and status == 0x58
    :rejected(code) => is_reply and status == code and status != 0x58
    :unanswered | :contested => false
  }
}

spec fn gives_key(bytes: [u8], at: Int, carrier: Carrier, key: Key) -> Bool {
  recording.is_whole(bytes, at)
    and carrier.reply_key(identifier_in(bytes[at + 16..at + recording.length_at(bytes, at)])) == key
}

// The submission's answer, and each of its identifiers, came in a reply on its own connection.
spec fn has_own_replies(bytes: [u8], carrier: Carrier, submission: Submission) -> Bool {
  (submission.answer is :unanswered | :contested or any at in 0..bytes.size {
    can_answer(bytes, at, submission) and gives_answer(bytes, at, submission)
  })
    and every key in submission.keys {
      any at in 0..bytes.size {
        can_answer(bytes, at, submission)
          and accepts(bytes, at, submission)
          and gives_key(bytes, at, carrier, key)
      }
    }
}

// Reading has come as far as `now`, and the submission's connection hasn't ended.
spec fn is_open(
  bytes: [u8],
  carrier: Carrier,
  file: Int,
  now: Int,
  submission: Submission,
) -> Bool {
  submission.place.file == file
    and recording.stays_connected(bytes, submission.place.offset, now)
    and has_own_replies(bytes, carrier, submission)
}

// How many of each have been gathered from one place. A text is a submission with content.
spec data Tally { texts: Int, receipts: Int, problems: Int }

spec fn tally(seen: Traffic, open: [Submission], place: Place) -> Tally {
  Tally {
    texts: texts_at(seen.submissions, place) + texts_at(open, place),
    receipts: seen.receipts.count(each => each.place == place),
    problems: seen.problems.count(each => each.place == place),
  }
}

// The rule for what one PDU adds. A submit_sm is a text or else a problem, a data_sm is a receipt
// or else a problem, and a deliver_sm is a receipt, a text from a phone or a problem.
spec fn accounts_for(command: Int, body: [u8], before: Tally, after: Tally) -> Bool {
  texts = after.texts - before.texts
  found = after.receipts - before.receipts
  problems = after.problems - before.problems
  if texts < 0 or found < 0 or problems < 0 { return false }
  if command == 0x04 { return texts + problems == 1 and found == 0 }
  if command == 0x0103 { return found + problems == 1 and texts == 0 }
  if command != 0x05 {
    return texts == 0 and found == 0 and (command != 0x21 or problems == 1)
  }

  if fields.of_short_message(body) returns message {
    found == Int(receipts.is_receipt(message))
      and problems == Int(found == 0 and receipts.reads_like_one(message))
      and texts == 0
  } else {
    problems == 1 and found == 0 and texts == 0
  }
}

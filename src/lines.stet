// Makes one line for each text, as its customer sees it: with every attempt that went into it, what
// to bill, and when it arrived or why it didn't.
import ./grouping { Group }
import ./messages { Message, Status }
import ./outcomes { Ledger }
import ./retries
import ./submissions { Submission }
import ./traffic { Traffic }

pub type Fate =
  | sent(Status)
  | unsent  // Every attempt was throttled.

pub data Line {
  sender: Text,
  recipient: Text,
  carrier: Text,
  fate: Fate,
  segment_count: u8,
  accepted: Size,  // How many of its segments the carrier accepted.
  group: Group,    // This has the throttled attempts too.
  done: Moment?,
  reason: Text?,
}

// Returns the lines in the order of their first attempts.
pub fn of(seen: Traffic) -> List<Line> {
  ledger = outcomes.settle(seen.submissions, seen.receipts)
  texts(seen.submissions).map(group => line(seen, ledger, group))
}

fn texts(submissions: [Submission]) -> List<Group> {
  var groups = retries.one_part_texts(submissions)
  for group in grouping.group_with_throttled(submissions) {
    if submissions[group.attempts[0]].segment_count() > 1 { groups.push(group) }
  }

  groups.sort_by_int(group => group.attempts[0])
  groups
}

fn line(seen: Traffic, ledger: Ledger, group: Group) -> Line {
  first = seen.submissions[group.attempts[0]]
  content = first.content else panic("a group's submissions have content")
  text = messages.judge(seen.submissions, ledger.outcomes, group)
  is_unsent = group.attempts.all(at => seen.submissions[at].answer is :throttled)
  fate: Fate = if is_unsent { :unsent } else { :sent(text.status) }
  Line {
    sender: content.sender,
    recipient: content.recipient,
    carrier: seen.files[first.place.file].carrier.name,
    fate,
    segment_count: text.segment_count,
    accepted: accepted_segments(seen.submissions, text),
    group,
    done: if fate is :sent(:delivered) { completion(seen, ledger, text) } else { none },
    reason: if fate is :sent(:failed) { reason_for(seen, ledger, text) } else { none },
  }
}

fn accepted_segments(submissions: [Submission], text: Message) -> Size {
  var count = 0
  for number in 1..Int(text.segment_count) + 1 {
    is_accepted = text.group.attempts.any(at => {
      submissions[at].segment() == number and submissions[at].answer is :accepted(_)
    })

    if is_accepted { count += 1 }
  }

  count
}

// A text is complete when its last segment arrives. Returns none if any of them has no date.
fn completion(seen: Traffic, ledger: Ledger, text: Message) -> Moment? {
  var arrivals = List<Moment>()
  for number in 1..Int(text.segment_count) + 1 {
    arrivals.push(try arrival(seen, ledger, text.group, number))
  }

  arrivals.max()
}

fn arrival(seen: Traffic, ledger: Ledger, group: Group, number: Int) -> Moment? {
  var dates = List<Moment>()
  for at in group.attempts {
    if seen.submissions[at].segment() != number { continue }
    for own in ledger.credited[at] {
      receipt = seen.receipts[own]
      if receipt.verdict == :success and receipt.done is some(date) { dates.push(date) }
    }
  }

  dates.min()
}

fn reason_for(seen: Traffic, ledger: Ledger, text: Message) -> Text {
  for number in 1..Int(text.segment_count) + 1 {
    status = messages.segment_status(seen.submissions, ledger.outcomes, text.group, number)
    if status != :failed { continue }

    last = text.group.attempts.last_where(at => {
      seen.submissions[at].segment() == number and seen.submissions[at].answer is not :throttled
    })

    return failure_of(seen, ledger, last else panic("a failed segment went unthrottled"))
  }

  panic("a failed text has a failed segment")
}

fn failure_of(seen: Traffic, ledger: Ledger, attempt: Size) -> Text {
  for own in ledger.credited[attempt] {
    receipt = seen.receipts[own]
    if receipt.verdict != :failure { continue }

    state = receipt.state else panic("a failing receipt has a state")
    return if receipt.error is some(error) { "{state} {error}" } else { state }
  }

  :rejected(status) = seen.submissions[attempt].answer
    else panic("an attempt that failed without a receipt was rejected")
  "rejected 0x{Int(status).hex(2)}"
}

// Makes one line for each text, as its customer sees it: with every attempt that went into it, what
// to bill, and when it arrived or why it didn't.
import ./grouping { Group }
import ./messages { Message, Status }
import ./outcomes { Ledger }
import ./retries
import ./submissions { Submission }
import ./traffic { Traffic }

pub type Fate =
  | sent(Status)
  | unsent  // Every attempt was throttled.

pub data Line {
  sender: Text,
  recipient: Text,
  carrier: Text,
  fate: Fate,
  segment_count: u8,
  accepted: Size,  // How many of its segments the carrier accepted.
  group: Group,    // This has the throttled attempts too.
  done: Moment?,
  reason: Text?,
}

spec fn may_be_one_line(submissions: [Submission], group: Group) -> Bool {
  retries.is_one_part_text(submissions, group.attempts)
    or (group.attempts.size > 0
      and grouping.belong_together(submissions, group.attempts)
      and every at in group.attempts { submissions[at].segment_count() > 1 })
}

spec fn is_accepted(submissions: [Submission], group: Group, number: Int) -> Bool {
  any at in group.attempts {
    submissions.get(at) is some(send) and send.segment() == number and send.answer is :accepted(_)
  }
}

spec fn is_true_of(seen: Traffic, line: Line) -> Bool {
  sends = seen.submissions
  may_be_one_line(sends, line.group)
    and (every at in line.group.attempts {
      sends[at].content?.sender == line.sender
        and sends[at].content?.recipient == line.recipient
        and sends[at].segment_count() == line.segment_count
    })
    and (line.fate is :unsent)
      == (every at in line.group.attempts { sends[at].answer is :throttled })
    and line.accepted == range_list(1, line.segment_count + 1)
      .count(number => is_accepted(sends, line.group, number))
}

spec fn has_its_status(submissions: [Submission], ledger: Ledger, line: Line) -> Bool {
  if line.fate is :sent(status) {
    status == messages.status_of_text(submissions, ledger.outcomes, line.group, line.segment_count)
  }
}

// Returns the lines in the order of their first attempts.
pub fn of(seen: Traffic) -> List<Line> {
  claim every each in result { is_true_of(seen, each) }
  claim any settled: Ledger {
    outcomes.is_settled(settled, seen.submissions, seen.receipts)
      and every each in result { has_its_status(seen.submissions, settled, each) }
  }

  // Every attempt counts in exactly one line.
  claim every at: Size {
    result.sum(each => each.group.attempts.count(member => member == at))
      == Int(at < seen.submissions.size and seen.submissions[at].content is not none)
  }

  // No customer is told that a text arrived unless each of its segments has a successful receipt.
  claim every each in result {
    if each.fate == :sent(:delivered) {
      messages.is_confirmed(seen.submissions, seen.receipts, each.group)
    }
  }

  // Nobody is billed for more segments than the text has, or for a text that wasn't sent.
  claim every each in result {
    each.accepted <= each.segment_count and if each.fate is :unsent { each.accepted == 0 }
  }

  ledger = outcomes.settle(seen.submissions, seen.receipts)
  groups = texts(seen.submissions)
  var found = List<Line>()
  for done, group in groups {
    invariant found.size == done
    invariant every at, each in found { each.group == groups[at] }

    found.push(line(seen, ledger, group))
  }

  found
}

fn texts(submissions: [Submission]) -> List<Group> {
  claim every group in result { may_be_one_line(submissions, group) }
  claim every at: Size {
    grouping.times_grouped(result, at)
      == Int(at < submissions.size and submissions[at].content is not none)
  }

  var groups = retries.one_part_texts(submissions)
  groups.append(grouping.multipart_texts(submissions))
  groups.sort_by_int(group => group.attempts[0])
  groups
}

fn line(seen: Traffic, ledger: Ledger, group: Group) -> Line {
  proved require may_be_one_line(seen.submissions, group)
  proved require outcomes.is_settled(ledger, seen.submissions, seen.receipts)
  claim result.group == group and is_true_of(seen, result)
  claim has_its_status(seen.submissions, ledger, result)
  claim if result.fate == :sent(:delivered) {
    messages.is_confirmed(seen.submissions, seen.receipts, group)
  }

  claim result.accepted <= result.segment_count
    and if result.fate is :unsent { result.accepted == 0 }

  first = seen.submissions[group.attempts[0]]
  content = first.content else panic("a group's submissions have content")
  text = messages.judge(seen.submissions, ledger.outcomes, group)
  is_unsent = group.attempts.all(at => seen.submissions[at].answer is :throttled)
  fate: Fate = if is_unsent { :unsent } else { :sent(text.status) }
  Line {
    sender: content.sender,
    recipient: content.recipient,
    carrier: seen.files[first.place.file].carrier.name,
    fate,
    segment_count: text.segment_count,
    accepted: accepted_segments(seen.submissions, text),
    group,
    done: if fate is :sent(:delivered) { completion(seen, ledger, text) } else { none },
    reason: if fate is :sent(:failed) { reason_for(seen, ledger, text) } else { none },
  }
}

fn accepted_segments(submissions: [Submission], text: Message) -> Size {
  claim result == range_list(1, text.segment_count + 1)
    .count(number => is_accepted(submissions, text.group, number))

  var count = 0
  for number in 1..Int(text.segment_count) + 1 {
    was_taken = text.group.attempts.any(at => {
      submissions[at].segment() == number and submissions[at].answer is :accepted(_)
    })

    if was_taken { count += 1 }
  }

  count
}

// A text is complete when its last segment arrives. Returns none if any of them has no date.
fn completion(seen: Traffic, ledger: Ledger, text: Message) -> Moment? {
  var arrivals = List<Moment>()
  for number in 1..Int(text.segment_count) + 1 {
    arrivals.push(try arrival(seen, ledger, text.group, number))
  }

  arrivals.max()
}

fn arrival(seen: Traffic, ledger: Ledger, group: Group, number: Int) -> Moment? {
  var dates = List<Moment>()
  for at in group.attempts {
    if seen.submissions[at].segment() != number { continue }
    for own in ledger.credited[at] {
      receipt = seen.receipts[own]
      if receipt.verdict == :success and receipt.done is some(date) { dates.push(date) }
    }
  }

  dates.min()
}

fn reason_for(seen: Traffic, ledger: Ledger, text: Message) -> Text {
  for number in 1..Int(text.segment_count) + 1 {
    status = messages.segment_status(seen.submissions, ledger.outcomes, text.group, number)
    if status != :failed { continue }

    last = text.group.attempts.last_where(at => {
      seen.submissions[at].segment() == number and seen.submissions[at].answer is not :throttled
    })

    return failure_of(seen, ledger, last else panic("a failed segment went unthrottled"))
  }

  panic("a failed text has a failed segment")
}

fn failure_of(seen: Traffic, ledger: Ledger, attempt: Size) -> Text {
  for own in ledger.credited[attempt] {
    receipt = seen.receipts[own]
    if receipt.verdict != :failure { continue }

    state = receipt.state else panic("a failing receipt has a state")
    return if receipt.error is some(error) { "{state} {error}" } else { state }
  }

  :rejected(status) = seen.submissions[attempt].answer
    else panic("an attempt that failed without a receipt was rejected")
  "rejected 0x{Int(status).hex(2)}"
}

// Gives each text its status, from the outcomes of its segments.
import ./grouping { Group }
import ./outcomes { Ledger, Outcome }
import ./receipts { Receipt }
import ./submissions { Submission }

// A segment that was sent more than once has the status with the most `hope`, since one arrival is
// enough. A text has the status of its segment with the most `weight`.
pub table Status | hope: Int | weight: Int {
  delivered      | 4         | 0
  pending        | 3         | 1
  incomplete     | 0         | 2
  unresolved     | 2         | 3
  failed         | 1         | 4
}

table status_after(outcome: Outcome) -> Status {
  :delivered           => :delivered
  :pending             => :pending
  :failed or :rejected => :failed
  :conflicting or :unknown or :ambiguous or :unusable_id or :unanswered => :unresolved
  :throttled           => :incomplete
}

pub data Message { group: Group, segment_count: u8, status: Status }
pub data Findings { ledger: Ledger, messages: List<Message> }

pub spec fn is_confirmed(submissions: [Submission], receipts: [Receipt], group: Group) -> Bool {
  every part in group.attempts {
    part < submissions.size and every number in 1..=submissions[part].segment_count() {
      any at in group.attempts {
        outcomes.is_told(submissions, receipts, at, :success)
          and submissions[at].segment() == number
      }
    }
  }
}

// One of the group's attempts at segment `number` has an outcome that's among `wanted`.
spec fn has_outcome(
  submissions: [Submission],
  settled: [Outcome],
  group: Group,
  number: Int,
  wanted: [Outcome],
) -> Bool {
  any at in group.attempts {
    submissions.get(at)?.segment() == number
      and settled.get(at) is some(outcome)
      and wanted.has(outcome)
  }
}

// The rule for a segment. It has failed only if no attempt at it may have arrived.
spec fn status_of_segment(
  submissions: [Submission],
  settled: [Outcome],
  group: Group,
  number: Int,
) -> Status {
  doubts: List<Outcome> = [:conflicting, :unknown, :ambiguous, :unusable_id, :unanswered]
  if has_outcome(submissions, settled, group, number, [:delivered]) { return :delivered }
  if has_outcome(submissions, settled, group, number, [:pending]) { return :pending }
  if has_outcome(submissions, settled, group, number, doubts) { return :unresolved }
  if has_outcome(submissions, settled, group, number, [:failed, :rejected]) { return :failed }
  :incomplete
}

// One of the first `count` segments has this status.
spec fn has_segment(
  submissions: [Submission],
  settled: [Outcome],
  group: Group,
  count: Int,
  status: Status,
) -> Bool {
  any number in 1..=count {
    status_of_segment(submissions, settled, group, number) == status
  }
}

// The rule for a text of `count` segments, which is the table in README.md.
pub spec fn status_of_text(
  submissions: [Submission],
  settled: [Outcome],
  group: Group,
  count: Int,
) -> Status {
  if group.is_tangled { return :unresolved }
  if has_segment(submissions, settled, group, count, :failed) { return :failed }
  if has_segment(submissions, settled, group, count, :unresolved) { return :unresolved }
  if has_segment(submissions, settled, group, count, :incomplete) { return :incomplete }
  if has_segment(submissions, settled, group, count, :pending) { return :pending }
  :delivered
}

// There's a segment of which the carrier refused each attempt, or said that it didn't arrive.
pub spec fn is_lost(submissions: [Submission], receipts: [Receipt], group: Group) -> Bool {
  any part in group.attempts {
    part < submissions.size and every at in group.attempts {
      if submissions.get(at) is some(attempt) and attempt.segment() == submissions[part].segment() {
        not outcomes.is_told(submissions, receipts, at, :success)
          and (attempt.answer is :rejected(_)
            or outcomes.is_told(submissions, receipts, at, :failure))
      }
    }
  }
}

pub spec fn is_judged(
  submissions: [Submission],
  receipts: [Receipt],
  ledger: Ledger,
  message: Message,
) -> Bool {
  group = message.group
  grouping.is_text(submissions, group)
    and (every at in group.attempts { submissions[at].segment_count() == message.segment_count })
    and message.status == status_of_text(submissions, ledger.outcomes, group, message.segment_count)
    and (if message.status == :delivered { is_confirmed(submissions, receipts, group) })
    and if message.status == :failed { is_lost(submissions, receipts, group) }
}

pub fn follow(submissions: [Submission], receipts: [Receipt]) -> Findings {
  // Nobody is told that a text arrived unless each segment that any part of it announces has a
  // successful receipt, which fits that segment and no other submission.
  claim every message in result.messages {
    if message.status == :delivered { is_confirmed(submissions, receipts, message.group) }
  }

  // Nobody is told that a text failed, and so sends it again, unless the carrier said so of every
  // attempt at one of its segments.
  claim every message in result.messages {
    if message.status == :failed { is_lost(submissions, receipts, message.group) }
  }

  claim outcomes.is_settled(result.ledger, submissions, receipts)
  claim every message in result.messages {
    is_judged(submissions, receipts, result.ledger, message)
  }

  claim every at: Size {
    result.messages.sum(message => message.group.attempts.count(member => member == at))
      == Int(at < submissions.size and grouping.belongs_in_message(submissions[at]))
  }

  ledger = outcomes.settle(submissions, receipts)
  groups = grouping.group(submissions)
  var messages = List<Message>()
  for done, group in groups {
    invariant messages.size == done
    invariant every at, message in messages { message.group == groups[at] }

    messages.push(judge(submissions, ledger.outcomes, group))
  }

  Findings { ledger, messages }
}

pub fn judge(submissions: [Submission], settled: [Outcome], group: Group) -> Message {
  claim result.group == group
  claim every at in group.attempts {
    at < submissions.size and submissions[at].segment_count() <= result.segment_count
  }

  claim result.segment_count == 1
    or any at in group.attempts { submissions[at].segment_count() == result.segment_count }
  claim result.status == status_of_text(submissions, settled, group, result.segment_count)

  // This follows from the claim above, but the proofs of `is_confirmed` are very slow without it.
  claim if result.status == :delivered {
    every number in 1..=result.segment_count {
      has_outcome(submissions, settled, group, number, [:delivered])
    }
  }

  var segment_count: u8 = 1
  for at in group.attempts {
    segment_count = max(segment_count, submissions[at].segment_count())
  }

  if group.is_tangled { return Message { group, segment_count, status: :unresolved } }

  var status = Status.delivered
  for number in 1..Int(segment_count) + 1 {
    segment = segment_status(submissions, settled, group, number)
    if segment.weight > status.weight { status = segment }
  }

  Message { group, segment_count, status }
}

pub fn segment_status(
  submissions: [Submission],
  settled: [Outcome],
  group: Group,
  number: Int,
) -> Status {
  claim result == status_of_segment(submissions, settled, group, number)

  var best = Status.incomplete
  for at in group.attempts {
    status = status_after(settled[at])
    if submissions[at].segment() == number and status.hope > best.hope { best = status }
  }

  best
}

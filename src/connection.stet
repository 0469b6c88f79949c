// Pairs replies with submissions by their sequence numbers. Each connection is a value of its own,
// and sees no other's submissions, so a sequence number can't match across connections.
import ./identifiers { Key }
import ./submissions { Answer, Place, Submission, texts_at }

// The latest submission under one sequence number. If the number was used again before it was
// answered, `rival` is the use before, and a reply could be for either until each has had one.
type Usage {
  latest: Size,
  rival: Size?,
  replies_due: Int,
  is_only_nacked: Bool = false,  // Its answer came in a generic_nack, which a reply can overrule.
}

pub type Connection {
  pub readonly submissions: List<Submission> = [],
  numbers: Map<u32, Usage> = Map(),
}
  claim every sequence, entry in @numbers {
    has_sequence(@submissions, entry.latest, sequence)
      and if entry.rival is some(rival) {
        has_sequence(@submissions, rival, sequence)
          and @submissions[rival].answer is :contested
          and @submissions[entry.latest].answer is :contested
          and not entry.is_only_nacked
      } else if entry.is_only_nacked {
        entry.replies_due == 0 and @submissions[entry.latest].keys.size == 0
      } else {
        entry.replies_due == 0
          or (entry.replies_due == 1 and @submissions[entry.latest].keys.size == 0)
      }
  }
  claim every submission in @submissions { submission.has_earned_keys() }

spec fn has_sequence(submissions: [Submission], at: Int, sequence: u32) -> Bool {
  0 <= at < submissions.size and submissions[at].sequence == sequence
}

pub fn Connection.new() -> Connection { Connection {} }

pub fn Connection.awaits(self, sequence: u32) -> Bool {
  @numbers.get(sequence) is some(entry) and entry.replies_due > 0
}

// A generic_nack may have been for one of our own replies, which have the carrier's numbers. So the
// submission that it refused still takes a submit_sm_resp, until its number is used again.
pub fn Connection.takes(self, sequence: u32, is_nack: Bool) -> Bool {
  @awaits(sequence) or (not is_nack and @numbers.get(sequence)?.is_only_nacked == true)
}

// Says whether this was the last identifier to be given under this number.
pub fn Connection.was_last_given(self, sequence: u32, key: Key) -> Bool {
  @numbers.get(sequence) is some(entry) and @submissions[entry.latest].keys.last() == key
}

pub fn Connection.submit(edit self, take submission: Submission) {
  proved require submission.keys.size == 0
  claim @submissions.size == (old @submissions).size + 1
  claim @awaits(submission.sequence)
  claim every place: Place {
    texts_at(@submissions, place) == texts_at(old @submissions + [submission], place)
  }

  // Submissions are only changed by being contested, and only if their number is still awaited.
  claim every at, before in old @submissions + [submission] {
    @submissions[at] == before
      or (@submissions[at] == Submission { ..before, answer: :contested }
        and before.sequence == submission.sequence
        and (old self).awaits(submission.sequence))
  }

  latest = @submissions.size
  sequence = submission.sequence
  @submissions.push(submission)
  if not @awaits(sequence) {
    @numbers[sequence] = Usage { latest, rival: none, replies_due: 1 }
    return
  }

  earlier = @numbers[sequence]
  @submissions[earlier.latest].answer = :contested
  @submissions[latest].answer = :contested
  @numbers[sequence] = Usage { latest, rival: earlier.latest, replies_due: earlier.replies_due + 1 }
}

// Returns false if no submission takes this reply.
pub fn Connection.reply(
  edit self,
  sequence: u32,
  take answer: Answer,
  key: Key?,
  is_nack: Bool = false,
) -> Bool {
  proved require key is none or (answer is :accepted(_) and not is_nack)
  claim result == (old self).takes(sequence, is_nack)
  claim @submissions.size == (old @submissions).size
  claim every place: Place {
    texts_at(@submissions, place) == texts_at(old @submissions, place)
  }

  // A reply changes only submissions that have its sequence number.
  claim every at, before in old @submissions {
    if not result or before.sequence != sequence { @submissions[at] == before }
  }

  // All that it can give them is its answer and its key.
  claim every at, before in old @submissions {
    spec after = @submissions[at]
    after == Submission { ..before, answer: after.answer, keys: after.keys }
      and (after.answer == before.answer or after.answer == answer)
      and every held in after.keys { before.keys.has(held) or held == key }
  }

  // A reply that's taken isn't lost.
  claim if result {
    any after in @submissions {
      after.sequence == sequence
        and (after.answer == answer or after.answer is :contested)
        and if key is some(given) { after.keys.has(given) }
    }
  }

  if not @takes(sequence, is_nack) { return false }
  edit entry = @numbers[sequence]
  if key is some(given) { @submissions[entry.latest].keys.push(given) }
  if entry.rival is some(rival) {
    // Both may have this identifier, so a receipt that quotes it will fit two submissions.
    if key is some(given) { @submissions[rival].keys.push(given) }
  } else {
    @submissions[entry.latest].answer = answer
  }

  if not entry.is_only_nacked { entry.replies_due -= 1 }
  entry.is_only_nacked = is_nack and entry.rival is none
  true
}

pub fn Connection.close(take self) -> List<Submission> { take @submissions }

// A send that the carrier accepted can be in the files more than once, if a session was copied or
// the pieces of a log overlap.
import ./submissions { Submission }

// Both were accepted, with one sequence number, content and identifier. An identifier that isn't in
// the profile's notation has no key, and is compared as it was written.
pub spec fn are_one_send(a: Submission, b: Submission) -> Bool {
  a.answer is :accepted(_)
    and b.answer is :accepted(_)
    and a.content is not none
    and a.content == b.content
    and a.sequence == b.sequence
    and a.keys == b.keys
    and (a.keys.size > 0 or a.answer == b.answer)
}

pub spec fn is_copy(submissions: [Submission], at: Int) -> Bool {
  0 <= at < submissions.size
    and any first in 0..at { are_one_send(submissions[first], submissions[at]) }
}

// A send that the carrier accepted can be in the files more than once, if a session was copied or
// the pieces of a log overlap.
import ./identifiers { Key }
import ./submissions { Content, Submission }

// Both were accepted, with one sequence number, content and identifier. An identifier that isn't in
// the profile's notation has no key, and is compared as it was written.
pub spec fn are_one_send(a: Submission, b: Submission) -> Bool {
  a.answer is :accepted(_)
    and b.answer is :accepted(_)
    and a.content is not none
    and a.content == b.content
    and a.sequence == b.sequence
    and a.keys == b.keys
    and (a.keys.size > 0 or a.answer == b.answer)
}

pub spec fn is_copy(submissions: [Submission], at: Int) -> Bool {
  0 <= at < submissions.size
    and any first in 0..at { are_one_send(submissions[first], submissions[at]) }
}

// What a send has in common with its copies.
data Mark { sequence: u32, content: read Content, keys: [Key], unusable_id: Str? }

// Maps the position of each copy to that of the first submission that it repeats.
pub fn find(submissions: [Submission]) -> Map<Size, Size> {
  claim every at: Size { result.has(at) == is_copy(submissions, at) }
  claim every at, first in result {
    first < at < submissions.size
      and are_one_send(submissions[first], submissions[at])
      and not is_copy(submissions, first)
  }

  var firsts = Map<Mark, Size>(), found = Map<Size, Size>()
  firsts.reserve(submissions.size)
  for at, submission in submissions {
    invariant every mark, first in firsts {
      first < at and mark_of(submissions[first]) == mark and not is_copy(submissions, first)
    }

    invariant every done in 0..at {
      if mark_of(submissions[done]) is some(mark) { firsts.has(mark) }
    }

    invariant every done: Size {
      found.has(done) == (done < at and is_copy(submissions, done))
    }

    invariant every done, first in found {
      first < done
        and are_one_send(submissions[first], submissions[done])
        and not is_copy(submissions, first)
    }

    first = firsts.get_or_insert(mark_of(submission) else continue, at)
    if first != at { found[at] = first }
  }

  found
}

fn mark_of(submission: Submission) -> Mark? {
  :accepted(id) = submission.answer else return none
  some(content) = submission.content else return none
  Mark {
    sequence: submission.sequence,
    content,
    keys: submission.keys,
    unusable_id: if submission.keys.is_empty() { id } else { none },
  }
}

// Finds the throttled attempts, and says which were sent again. One that wasn't is a text, or a
// segment, that the carrier never took.
import ./submissions { Content, Submission }

pub data Throttled { at: Size, is_resubmitted: Bool }

// The first and the last submission of some content that weren't throttled.
data Sends { first: Size, last: Size }

pub spec fn is_throttled_attempt(submission: Submission) -> Bool {
  submission.content is not none and submission.answer is :throttled
}

// The same segment went again without being throttled, later or in another file.
pub spec fn was_sent_again(submissions: [Submission], at: Size) -> Bool {
  submissions.get(at) is some(attempt) and any retry in submissions {
    retry.content == attempt.content
      and retry.answer is not :throttled
      and (retry.place.file != attempt.place.file or retry.place.offset >= attempt.place.offset)
  }
}

pub fn attempts(submissions: [Submission]) -> List<Throttled> {
  claim every at: Size {
    result.count(found => found.at == at)
      == Int(at < submissions.size and is_throttled_attempt(submissions[at]))
  }

  claim every found in result {
    found.at < submissions.size and is_throttled_attempt(submissions[found.at])
  }

  // A segment that the carrier never took isn't passed off as resubmitted.
  claim every found in result {
    if found.is_resubmitted { was_sent_again(submissions, found.at) }
  }

  sends = sends_of_throttled(submissions)
  var found = List<Throttled>()
  for at, submission in submissions {
    if submission.answer is not :throttled { continue }
    content = submission.content else continue

    // Files have no order, so a send in any other counts. In this one it has to be later.
    is_resubmitted = sends[content] is some(sent)
      and not (submissions[sent.first].place.is_before(submission.place)
        and submissions[sent.last].place.is_before(submission.place))
    found.push(Throttled { at, is_resubmitted })
  }

  found
}

spec fn is_send_of(submissions: [Submission], at: Size, content: Content) -> Bool {
  submissions.get(at) is some(send) and send.content == content and send.answer is not :throttled
}

fn sends_of_throttled(submissions: [Submission]) -> Map<Content, Sends?> {
  claim every content, sends in result {
    if sends is some(sent) {
      is_send_of(submissions, sent.first, content) and is_send_of(submissions, sent.last, content)
    }
  }

  var sends = Map<Content, Sends?>()
  for submission in submissions {
    if submission.answer is :throttled and submission.content is some(content) {
      sends[content] = none
    }
  }

  for at, submission in submissions {
    if submission.answer is :throttled { continue }
    edit sent = sends.get(submission.content else continue) else continue
    sent = Sends { first: sent?.first else at, last: at }
  }

  sends
}

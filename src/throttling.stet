// Finds the throttled attempts, and says which were sent again. One that wasn't is a text, or a
// segment, that the carrier never took.
import ./submissions { Content, Submission }

pub data Throttled { at: Size, is_resubmitted: Bool }

// The first and the last submission of some content that weren't throttled.
data Sends { first: Size, last: Size }

pub fn attempts(submissions: [Submission]) -> List<Throttled> {
  sends = sends_of_throttled(submissions)
  var found = List<Throttled>()
  for at, submission in submissions {
    if submission.answer is not :throttled { continue }
    content = submission.content else continue

    // Connections have no order, so a send on any other counts. On this one it has to be later.
    is_resubmitted = sends[content] is some(sent)
      and (sent.last > at or submissions[sent.first].connection != submission.connection)
    found.push(Throttled { at, is_resubmitted })
  }

  found
}

fn sends_of_throttled(submissions: [Submission]) -> Map<Content, Sends?> {
  var sends = Map<Content, Sends?>()
  for submission in submissions {
    if submission.answer is :throttled and submission.content is some(content) {
      sends[content] = none
    }
  }

  for at, submission in submissions {
    if submission.answer is :throttled { continue }
    edit sent = sends.get(submission.content else continue) else continue
    sent = Sends { first: sent?.first else at, last: at }
  }

  sends
}

// Joins the attempts at each one-part text. Such a text has no reference, so a retry is known only
// by having the same words.
import ./grouping { Group }
import ./retry_rule { retry_among }
import ./submissions { Content, Submission }

pub spec fn is_one_part(submission: Submission) -> Bool {
  submission.content is not none and submission.segment_count() == 1
}

// Both are one-part sends, with the same carrier, sender, recipient and words.
spec fn are_alike(a: Submission, b: Submission) -> Bool {
  is_one_part(a)
    and is_one_part(b)
    and a.content?.carrier == b.content?.carrier
    and a.content?.sender == b.content?.sender
    and a.content?.recipient == b.content?.recipient
    and a.content?.user_data == b.content?.user_data
}

// The attempts are alike, and the carrier accepted at most one.
pub spec fn is_one_part_text(submissions: [Submission], attempts: [Size]) -> Bool {
  attempts.size > 0 and every at in attempts {
    at < submissions.size and every other in attempts {
      other < submissions.size
        and are_alike(submissions[at], submissions[other])
        and if submissions[at].answer is :accepted(_)
            and submissions[other].answer is :accepted(_) {
              at == other
            }
    }
  }
}

// Returns a group for each one-part text, with its throttled attempts.
pub fn one_part_texts(submissions: [Submission]) -> List<Group> {
  claim every each in result { is_one_part_text(submissions, each.attempts) }
  claim every at: Size {
    grouping.times_grouped(result, at)
      == Int(at < submissions.size and is_one_part(submissions[at]))
  }

  var alike = Map<Content, List<Size>>()
  for at, submission in submissions {
    invariant every words, sends in alike {
      every send in sends { send < at and words_of(submissions[send]) == words }
    }

    invariant every one: Size {
      alike.values().sum(sends => sends.count(send => send == one))
        == Int(one < at and is_one_part(submissions[one]))
    }

    if words_of(submission) is some(words) { alike.get_or_insert(words, []).push(at) }
  }

  var groups = List<Group>()
  batches = alike.values()
  for done, sends in batches {
    invariant every each in groups { is_one_part_text(submissions, each.attempts) }
    invariant every one: Size {
      grouping.times_grouped(groups, one)
          + batches[done..].sum(rest => rest.count(send => send == one))
        == Int(one < submissions.size and is_one_part(submissions[one]))
    }

    groups.append(join(submissions, sends))
  }

  groups
}

// Returns none unless it's a one-part send. Segment 1 of 1 is one, whatever its reference.
fn words_of(submission: Submission) -> Content? {
  if submission.segment_count() != 1 { return none }
  Content { ..try submission.content, part: none }
}

// Splits sends that are alike into texts.
fn join(submissions: [Submission], sends: [Size]) -> List<Group> {
  proved require every at in sends {
    at < submissions.size and every other in sends {
      other < submissions.size and are_alike(submissions[at], submissions[other])
    }
  }

  claim every each in result { is_one_part_text(submissions, each.attempts) }
  claim every at: Size {
    grouping.times_grouped(result, at) == sends.count(send => send == at)
  }

  accepted = sends.filter(at => submissions[at].answer is :accepted(_))
  var texts = Map<Size?, List<Size>>()
  for done, at in sends {
    invariant every joined, attempts in texts {
      attempts.size > 0 and every attempt in attempts {
        sends.has(attempt) and if submissions[attempt].answer is :accepted(_) { joined == attempt }
      }
    }

    invariant every one: Size {
      texts.values().sum(attempts => attempts.count(attempt => attempt == one))
        == sends[..done].count(send => send == one)
    }

    texts.get_or_insert(joins(submissions, accepted, at), []).push(at)
  }

  texts.values().map(attempts => Group { attempts })
}

// Returns the send whose text this one belongs to, which may be itself, or none if it finds none.
fn joins(submissions: [Submission], accepted: [Size], at: Size) -> Size? {
  if submissions[at].answer is :accepted(_) | :contested { return at }
  retry_among(accepted, at, send => submissions[send].place.file)
}

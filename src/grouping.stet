// Puts the segments of each multipart text together. They may be sent on different connections, be
// sent again, and share their reference with another text, since it often has just 256 values.
import ./parts { Reference }
import ./submissions { Submission }

pub data Group {
  attempts: List<Size>,      // These are the positions of its submissions, in order.
  is_tangled: Bool = false,  // It holds several texts, and it's not known which segment is whose.
}

// What the segments of one text have in common.
data Label { carrier: Int, sender: Text, recipient: Text, reference: Reference, total: u8 }

// Returns a group for each text, in the order of their first submissions. It leaves out throttled
// attempts, and submissions whose content isn't known.
pub fn group(submissions: [Submission]) -> List<Group> {
  var groups = List<Group>(), by_label = Map<Label, List<Size>>()
  for at, submission in submissions {
    if label_of(submission) is some(label) {
      by_label.get_or_insert(label, []).push(at)
    } else if submission.content is not none {
      groups.push(Group { attempts: [at] })
    }
  }

  for _, attempts in by_label { groups.append(separate(submissions, attempts)) }

  // Throttled attempts stay until now, because they too can show that a reference was reused.
  for edit each in groups {
    each.attempts.retain(at => submissions[at].answer is not :throttled)
  }

  groups.retain(each => not each.attempts.is_empty())
  groups.sort_by_int(each => each.attempts[0])
  groups
}

fn label_of(submission: Submission) -> Label? {
  content = try submission.content
  part = try content.part
  if part.total == 1 { return none }
  Label {
    carrier: content.carrier,
    sender: content.sender,
    recipient: content.recipient,
    reference: part.reference,
    total: part.total,
  }
}

// Splits the attempts that share a label into texts.
fn separate(submissions: [Submission], attempts: [Size]) -> List<Group> {
  consecutive_texts(submissions, attempts)
    else [Group { attempts, is_tangled: has_rival_segments(submissions, attempts) }]
}

// Says whether two attempts have the same segment number and different words.
fn has_rival_segments(submissions: [Submission], attempts: [Size]) -> Bool {
  var words = Map<u8, List<u8>>()
  for at in attempts {
    (number, text) = piece(submissions[at])
    if words.get_or_insert(number, text) != text { return true }
  }

  false
}

// Returns none unless each text was sent in order, on one connection, before the next began. A
// retry may come at any later time on that connection.
fn consecutive_texts(submissions: [Submission], attempts: [Size]) -> List<Group>? {
  stretches = attempts.chunks_by(at => submissions[at].connection).list()
  var texts = List<Group>()
  var left_over = Map<(u8, List<u8>), Int>()  // The connection on which each was never accepted.
  for stretch in stretches {
    var next = 1
    var to_retry = Map<(u8, List<u8>), Size>()  // The text that each is a segment of.
    for at in stretch {
      submission = submissions[at]
      sent = piece(submission)
      is_next = submission.segment() == next
      retried = to_retry.swap_remove(sent)
      if retried is none {
        if not is_next { return none }
        if next == 1 { texts.push(Group { attempts: [] }) }
        next = next % submission.segment_count() + 1
      } else if is_next and next > 1 {
        return none  // It could be the retry of an earlier text, or go on with this one.
      }

      text = retried else texts.size - 1
      texts[text].attempts.push(at)
      if submission.answer is not :accepted(_) { to_retry[sent] = text }
    }

    // The rest of an unfinished text may be among another connection's segments.
    if next > 1 and stretches.size > 1 { return none }
    for sent, _ in to_retry { left_over[sent] = submissions[stretch[0]].connection }
  }

  // A retry on another connection could have passed for a segment of a different text there.
  has_moved = attempts.any(at => {
    left_over.get(piece(submissions[at])) is some(origin) and origin != submissions[at].connection
  })

  if has_moved { none } else { texts }
}

fn piece(submission: Submission) -> (u8, List<u8>) {
  content = submission.content else panic("a submission with a label has content")
  (submission.segment(), content.user_data)
}

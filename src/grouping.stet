// Puts the segments of each multipart text together. They may be sent on different connections, be
// sent again, and share their reference with another text, since it often has just 256 values.
import ./joins
import ./parts { Reference }
import ./sendings
import ./submissions { Submission }
import ./tangles

pub data Group {
  attempts: List<Size>,      // These are the positions of its submissions, in order.
  is_tangled: Bool = false,  // It holds several texts, and it's not known which segment is whose.
}

// What the segments of one text have in common.
data Label { carrier: Int, sender: Text, recipient: Text, reference: Reference, total: u8 }

// It's a segment of a multipart text.
pub spec fn is_segment(submission: Submission) -> Bool {
  submission.content is not none and submission.segment_count() > 1
}

// Both are segments, with the same carrier, sender, recipient, reference and total.
spec fn may_share_text(a: Submission, b: Submission) -> Bool {
  a.content is some(x)
    and b.content is some(y)
    and x.part is some(p)
    and y.part is some(q)
    and x.carrier == y.carrier
    and x.sender == y.sender
    and x.recipient == y.recipient
    and p.reference == q.reference
    and p.total == q.total
    and p.total > 1
}

pub spec fn belong_together(submissions: [Submission], attempts: [Size]) -> Bool {
  every at in attempts {
    at < submissions.size and every other in attempts {
      other < submissions.size
        and (other == at or may_share_text(submissions[at], submissions[other]))
    }
  }
}

// Attempts with one segment number all have the same words, so they're repeats of one another.
spec fn has_one_wording(submissions: [Submission], attempts: [Size]) -> Bool {
  every at in attempts {
    every other in attempts {
      if submissions.get(at)?.segment() == submissions.get(other)?.segment() {
        submissions.get(at)?.content?.user_data == submissions.get(other)?.content?.user_data
      }
    }
  }
}

pub spec fn belongs_in_message(submission: Submission) -> Bool {
  submission.content is not none and submission.answer is not :throttled
}

pub spec fn is_text(submissions: [Submission], group: Group) -> Bool {
  group.attempts.size > 0
    and belong_together(submissions, group.attempts)
    and (every at in group.attempts { belongs_in_message(submissions[at]) })
    // Where two texts are seen to be mixed, the group says so.
    and (group.is_tangled or has_one_wording(submissions, group.attempts))
}

pub spec fn times_grouped(groups: [Group], at: Size) -> Int {
  groups.sum(each => each.attempts.count(member => member == at))
}

// Returns a group for each text, in the order of their first submissions. It leaves out throttled
// attempts, and submissions whose content isn't known.
pub fn group(submissions: [Submission]) -> List<Group> {
  claim every each in result { is_text(submissions, each) }

  // No submission is lost, or is in two texts.
  claim every at: Size {
    times_grouped(result, at) == Int(at < submissions.size and belongs_in_message(submissions[at]))
  }

  var groups = multipart_texts(submissions)

  // Throttled attempts stay until now, because they too can show that a reference was reused.
  drop_throttled(submissions, edit groups)
  groups.retain(each => not each.attempts.is_empty())
  groups.append(one_part_messages(submissions))
  groups.sort_by_int(each => each.attempts[0])
  groups
}

// In the report, each one-part send is a message by itself.
fn one_part_messages(submissions: [Submission]) -> List<Group> {
  claim every each in result { is_text(submissions, each) }
  claim every at: Size {
    times_grouped(result, at) == Int(
      at < submissions.size
        and belongs_in_message(submissions[at])
        and not is_segment(submissions[at])
    )
  }

  var groups = List<Group>()
  for at, submission in submissions {
    if submission.content is none or submission.answer is :throttled { continue }
    if submission.segment_count() == 1 { groups.push(Group { attempts: [at] }) }
  }

  groups
}

// Returns a group for each multipart text, with its throttled attempts.
pub fn multipart_texts(submissions: [Submission]) -> List<Group> {
  claim every each in result { each.attempts.size > 0 }
  claim every each in result { belong_together(submissions, each.attempts) }
  claim every each in result {
    every at in each.attempts { is_segment(submissions[at]) }
  }

  claim every each in result {
    each.is_tangled or has_one_wording(submissions, each.attempts)
  }

  claim every at: Size {
    times_grouped(result, at) == Int(at < submissions.size and is_segment(submissions[at]))
  }

  var by_label = Map<Label, List<Size>>()
  for at, submission in submissions {
    invariant every label, attempts in by_label {
      attempts.size > 0
        and every member in attempts { member < at and label_of(submissions[member]) == label }
    }

    invariant every one: Size {
      by_label.values().sum(attempts => attempts.count(member => member == one))
        == Int(one < at and is_segment(submissions[one]))
    }

    if label_of(submission) is some(label) { by_label.get_or_insert(label, []).push(at) }
  }

  var groups = List<Group>()
  labeled = by_label.values()
  for done, attempts in labeled {
    invariant every one: Size {
      times_grouped(groups, one) + labeled[done..].sum(rest => rest.count(member => member == one))
        == Int(one < submissions.size and is_segment(submissions[one]))
    }

    groups.append(separate(submissions, attempts))
  }

  groups
}

fn drop_throttled(submissions: [Submission], edit groups: List<Group>) {
  claim groups.size == (old groups).size
  claim every i, each in groups {
    each.is_tangled == (old groups)[i].is_tangled and every at in each.attempts {
      (old groups)[i].attempts.has(at) and submissions[at].answer is not :throttled
    }
  }

  claim every one: Size {
    spec is_throttled = submissions.get(one)?.answer == :throttled
    times_grouped(groups, one) == if is_throttled { 0 } else { times_grouped(old groups, one) }
  }

  for done, edit each in groups {
    invariant groups.size == (old groups).size
    invariant every i in done..groups.size { groups[i] == (old groups)[i] }
    invariant every i in 0..done {
      groups[i].is_tangled == (old groups)[i].is_tangled
        and groups[i].attempts
          == (old groups)[i].attempts.filter(at => submissions[at].answer is not :throttled)
    }

    each.attempts.retain(at => submissions[at].answer is not :throttled)
  }
}

fn label_of(submission: Submission) -> Label? {
  content = try submission.content
  part = try content.part
  if part.total == 1 { return none }
  Label {
    carrier: content.carrier,
    sender: content.sender,
    recipient: content.recipient,
    reference: part.reference,
    total: part.total,
  }
}

// Splits the attempts that share a label into texts.
fn separate(submissions: [Submission], attempts: [Size]) -> List<Group> {
  proved require attempts.size > 0
  claim every each in result { each.attempts.size > 0 }
  claim every at: Size {
    times_grouped(result, at) == attempts.count(member => member == at)
  }

  claim every each in result {
    every at in each.attempts { attempts.has(at) }
  }

  claim every each in result {
    each.is_tangled or has_one_wording(submissions, each.attempts)
  }

  // Each text begins with a first segment, so most references have just one.
  may_be_several = attempts.count(at => submissions[at].segment() == 1) > 1
  found = if may_be_several { text_numbers(submissions, attempts) } else { none }
  numbers = found else return [group_of(submissions, attempts)]

  var texts = Map<Size, List<Size>>()
  for done, at in attempts {
    invariant every _, own in texts { own.size > 0 }
    invariant every one: Size {
      texts.values().sum(own => own.count(member => member == one))
        == attempts[..done].count(member => member == one)
    }

    texts.get_or_insert(numbers[done], []).push(at)
  }

  texts.values().map(own => group_of(submissions, own))
}

// Returns a number for each attempt, which it shares with the others of its text. Returns none if
// the texts can't be told apart.
fn text_numbers(submissions: [Submission], attempts: [Size]) -> List<Size>? {
  sends = List.filled_by(attempts.size, at => sendings.send_of(submissions[attempts[at]], at))
  found = try sendings.read(sends, submissions[attempts[0]].segment_count())
  if not tangles.can_tell_apart(found) { return none }
  joins.text_numbers(sends, found)
}

fn group_of(submissions: [Submission], attempts: [Size]) -> Group {
  claim result.attempts == attempts
  claim result.is_tangled or has_one_wording(submissions, attempts)

  Group { attempts, is_tangled: has_rival_segments(submissions, attempts) }
}

// Says whether two attempts have the same segment number and different words.
fn has_rival_segments(submissions: [Submission], attempts: [Size]) -> Bool {
  claim result == not has_one_wording(submissions, attempts)

  var words = Map<Int, [u8]>()
  for done, at in attempts {
    invariant every earlier in attempts[..done] {
      earlier < submissions.size
        and submissions[earlier].content is some(content)
        and words.get(submissions[earlier].segment()) == content.user_data
    }

    invariant every number, _ in words {
      any earlier in attempts[..done] { submissions[earlier].segment() == number }
    }

    piece = submissions[at].piece()
    if words.get_or_insert(piece.number, piece.words) != piece.words { return true }
  }

  false
}

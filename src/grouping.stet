// Puts the segments of each multipart text together. They may be sent on different connections, be
// sent again, and share their reference with another text, since it often has just 256 values.
import ./parts { Reference }
import ./submissions { Submission }

pub data Group {
  attempts: List<Size>,      // These are the positions of its submissions, in order.
  is_tangled: Bool = false,  // It holds several texts, and it's not known which segment is whose.
}

// What the segments of one text have in common.
data Label { carrier: Int, sender: Text, recipient: Text, reference: Reference, total: u8 }

// Both are segments, with the same carrier, sender, recipient, reference and total.
spec fn may_share_text(a: Submission, b: Submission) -> Bool {
  a.content is some(x)
    and b.content is some(y)
    and x.part is some(p)
    and y.part is some(q)
    and x.carrier == y.carrier
    and x.sender == y.sender
    and x.recipient == y.recipient
    and p.reference == q.reference
    and p.total == q.total
    and p.total > 1
}

pub spec fn is_one_text(submissions: [Submission], attempts: [Size]) -> Bool {
  every at in attempts {
    at < submissions.size and every other in attempts {
      other < submissions.size
        and (other == at or may_share_text(submissions[at], submissions[other]))
    }
  }
}

// Attempts with one segment number all have the same words, so they're repeats of one another.
spec fn has_one_wording(submissions: [Submission], attempts: [Size]) -> Bool {
  every at in attempts {
    every other in attempts {
      if submissions.get(at)?.segment() == submissions.get(other)?.segment() {
        submissions.get(at)?.content?.user_data == submissions.get(other)?.content?.user_data
      }
    }
  }
}

pub spec fn belongs_in_message(submission: Submission) -> Bool {
  submission.content is not none and submission.answer is not :throttled
}

pub spec fn is_text(submissions: [Submission], group: Group) -> Bool {
  group.attempts.size > 0
    and is_one_text(submissions, group.attempts)
    and (every at in group.attempts { belongs_in_message(submissions[at]) })
    // Where two texts are seen to be mixed, the group says so.
    and (group.is_tangled or has_one_wording(submissions, group.attempts))
}

pub spec fn times_grouped(groups: [Group], at: Size) -> Int {
  groups.sum(each => each.attempts.count(member => member == at))
}

// Returns a group for each text, in the order of their first submissions. It leaves out throttled
// attempts, and submissions whose content isn't known.
pub fn group(submissions: [Submission]) -> List<Group> {
  claim every each in result { is_text(submissions, each) }

  // No submission is lost, or is in two texts.
  claim every at: Size {
    times_grouped(result, at) == Int(at < submissions.size and belongs_in_message(submissions[at]))
  }

  var groups = group_with_throttled(submissions)

  // Throttled attempts stay until now, because they too can show that a reference was reused.
  drop_throttled(submissions, edit groups)
  groups.retain(each => not each.attempts.is_empty())
  groups.sort_by_int(each => each.attempts[0])
  groups
}

pub fn group_with_throttled(submissions: [Submission]) -> List<Group> {
  claim every each in result { is_one_text(submissions, each.attempts) }
  claim every each in result {
    every at in each.attempts { submissions[at].content is not none }
  }

  claim every each in result {
    each.is_tangled or has_one_wording(submissions, each.attempts)
  }

  claim every at: Size {
    times_grouped(result, at) == Int(at < submissions.size and submissions[at].content is not none)
  }

  var groups = List<Group>(), by_label = Map<Label, List<Size>>()
  for at, submission in submissions {
    invariant every label, attempts in by_label {
      every member in attempts { member < at and label_of(submissions[member]) == label }
    }

    invariant every one: Size {
      times_grouped(groups, one)
          + by_label.values().sum(attempts => attempts.count(member => member == one))
        == Int(one < at and submissions[one].content is not none)
    }

    if label_of(submission) is some(label) {
      by_label.get_or_insert(label, []).push(at)
    } else if submission.content is not none {
      groups.push(Group { attempts: [at] })
    }
  }

  labeled = by_label.values()
  for done, attempts in labeled {
    invariant every one: Size {
      times_grouped(groups, one) + labeled[done..].sum(rest => rest.count(member => member == one))
        == Int(one < submissions.size and submissions[one].content is not none)
    }

    groups.append(separate(submissions, attempts))
  }

  groups
}

fn drop_throttled(submissions: [Submission], edit groups: List<Group>) {
  claim groups.size == (old groups).size
  claim every i, each in groups {
    each.is_tangled == (old groups)[i].is_tangled and every at in each.attempts {
      (old groups)[i].attempts.has(at) and submissions[at].answer is not :throttled
    }
  }

  claim every one: Size {
    spec is_throttled = submissions.get(one)?.answer == :throttled
    times_grouped(groups, one) == if is_throttled { 0 } else { times_grouped(old groups, one) }
  }

  for done, edit each in groups {
    invariant groups.size == (old groups).size
    invariant every i in done..groups.size { groups[i] == (old groups)[i] }
    invariant every i in 0..done {
      groups[i].is_tangled == (old groups)[i].is_tangled
        and groups[i].attempts
          == (old groups)[i].attempts.filter(at => submissions[at].answer is not :throttled)
    }

    each.attempts.retain(at => submissions[at].answer is not :throttled)
  }
}

fn label_of(submission: Submission) -> Label? {
  content = try submission.content
  part = try content.part
  if part.total == 1 { return none }
  Label {
    carrier: content.carrier,
    sender: content.sender,
    recipient: content.recipient,
    reference: part.reference,
    total: part.total,
  }
}

// Splits the attempts that share a label into texts.
fn separate(submissions: [Submission], attempts: [Size]) -> List<Group> {
  claim every at: Size {
    times_grouped(result, at) == attempts.count(member => member == at)
  }

  claim every each in result {
    every at in each.attempts { attempts.has(at) }
  }

  claim every each in result {
    each.is_tangled or has_one_wording(submissions, each.attempts)
  }

  if consecutive_texts(submissions, attempts) is some(texts) and are_distinct(submissions, texts) {
    return texts
  }

  [Group { attempts, is_tangled: has_rival_segments(submissions, attempts) }]
}

// The words of each of a text's segments, or none where it wasn't sent.
type Wording = List<List<u8>?>

// Segments that are sent again can look like another text. They can't have, if there's a segment
// number at which every wording has words that no other has.
fn are_distinct(submissions: [Submission], texts: [Group]) -> Bool {
  if texts.size == 1 { return true }
  var wordings = Set<Wording>()
  for text in texts {
    wording = wording_of(submissions, text)

    // A refusal explains why a text stops short, and it would be hidden if it joined another.
    last = submissions[text.attempts[text.attempts.size - 1]]
    was_given_up = wording.has(none) and last.answer is :rejected(_) | :throttled
    if not was_given_up { wordings.add(wording) }
  }

  for index in 0..Int(submissions[texts[0].attempts[0]].segment_count()) {
    if Set.of(wordings.filter_map(wording => wording[index])).size == wordings.size { return true }
  }

  false
}

fn wording_of(submissions: [Submission], text: Group) -> Wording {
  var wording: Wording = List.filled(Int(submissions[text.attempts[0]].segment_count()), none)
  for at in text.attempts {
    (number, words) = piece(submissions[at])
    wording[Int(number) - 1] = words
  }

  wording
}

// Says whether two attempts have the same segment number and different words.
fn has_rival_segments(submissions: [Submission], attempts: [Size]) -> Bool {
  claim result == not has_one_wording(submissions, attempts)

  var words = Map<u8, List<u8>>()
  for done, at in attempts {
    invariant every earlier in attempts[..done] {
      earlier < submissions.size
        and submissions[earlier].content is some(content)
        and words.get(submissions[earlier].segment()) == content.user_data
    }

    invariant every number, _ in words {
      any earlier in attempts[..done] { submissions[earlier].segment() == number }
    }

    (number, text) = piece(submissions[at])
    if words.get_or_insert(number, text) != text { return true }
  }

  false
}

// Returns none unless each text was sent in order, on one connection, before the next began. A
// retry may come at any later time on that connection.
fn consecutive_texts(submissions: [Submission], attempts: [Size]) -> List<Group>? {
  claim if result is some(texts) {
    every at: Size {
      times_grouped(texts, at) == attempts.count(member => member == at)
    }
  }

  claim if result is some(texts) {
    every each in texts {
      every at in each.attempts { attempts.has(at) }
    }
  }

  claim if result is some(texts) {
    every each in texts { has_one_wording(submissions, each.attempts) }
  }

  stretches = attempts.chunks_by(at => submissions[at].connection).list()
  var texts = List<Group>()
  var left_over = Map<(u8, List<u8>), Int>()  // The connection on which each was never accepted.
  for done, stretch in stretches {
    invariant every each in texts { has_one_wording(submissions, each.attempts) }
    invariant every one: Size {
      times_grouped(texts, one) == stretches[..done].sum(run => run.count(member => member == one))
    }

    var next = 1
    var to_retry = Map<(u8, List<u8>), Size>()  // The text that each is a segment of.
    for position, at in stretch {
      invariant every each in texts { has_one_wording(submissions, each.attempts) }
      invariant every each in texts {
        every member in each.attempts { member < submissions.size }
      }

      invariant next >= 1
      invariant if next > 1 {
        texts.size > 0 and every member in texts[texts.size - 1].attempts {
          submissions[member].segment() < next
        }
      }

      invariant every owed, owner in to_retry {
        owner < texts.size and any member in texts[owner].attempts {
          submissions[member].segment() == owed.0
            and submissions[member].content?.user_data == owed.1
        }
      }

      invariant every one: Size {
        times_grouped(texts, one)
          == stretches[..done].sum(run => run.count(member => member == one))
            + stretch[..position].count(member => member == one)
      }

      submission = submissions[at]
      sent = piece(submission)
      is_next = submission.segment() == next
      retried = to_retry.swap_remove(sent)
      if retried is none {
        if not is_next { return none }
        if next == 1 { texts.push(Group { attempts: [] }) }
        next = next % submission.segment_count() + 1
      } else if is_next and next > 1 {
        return none  // It could be the retry of an earlier text, or go on with this one.
      }

      text = retried else texts.size - 1
      texts[text].attempts.push(at)
      if submission.answer is not :accepted(_) { to_retry[sent] = text }
    }

    // The rest of an unfinished text may be among another connection's segments.
    if next > 1 and stretches.size > 1 { return none }
    for sent, _ in to_retry { left_over[sent] = submissions[stretch[0]].connection }
  }

  prove every one: Size {
    times_grouped(texts, one) == attempts.count(member => member == one)
  } by {
    count_by_runs(attempts, stretches, one)
  }

  // A retry on another connection could have passed for a segment of a different text there.
  has_moved = attempts.any(at => {
    left_over.get(piece(submissions[at])) is some(origin) and origin != submissions[at].connection
  })

  if has_moved { none } else { texts }
}

fn piece(submission: Submission) -> (u8, List<u8>) {
  content = submission.content else panic("a submission with a label has content")
  (submission.segment(), content.user_data)
}

proof fn count_by_runs(whole: [Size], runs: [List<Size>], one: Size) {
  require runs.flat_map(run => run) == whole
  claim runs.sum(run => run.count(member => member == one)) == whole.count(member => member == one)

  sum_by_pieces(whole, runs, member => Int(member == one))
}

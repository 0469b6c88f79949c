// Finds the submissions that each receipt fits. It looks at all of the files together, so a receipt
// may come on another connection, or even before the reply that it quotes.
import ./identifiers { Key }
import ./phones
import ./receipts { Receipt }
import ./submissions { Content, Submission }

// Which submissions fit, by their positions.
pub type Fit =
  | nothing
  | only(Size)
  | too_early(Size)      // Just this one has the identifier, but it was sent after the receipt.
  | other_phone(Size)    // It's in time for this one alone, but names another phone.
  | several(Size, Size)  // There may be more than these two.

// Which submissions have an identifier.
type Holders = nothing | only(Size) | several(Size, Size)

// The submission at `at` has an identifier that's among `keys`.
pub spec fn fits(submissions: [Submission], at: Int, keys: [Key]) -> Bool {
  0 <= at < submissions.size and any key in keys { submissions[at].keys.has(key) }
}

pub spec fn fits_alone(submissions: [Submission], one: Int, keys: [Key]) -> Bool {
  fits(submissions, one, keys)
    and every at in 0..submissions.size { at == one or not fits(submissions, at, keys) }
}

// If the text went to a phone, the receipt names that one, or else none but the text's sender.
pub spec fn agrees_on_phone(receipt: Receipt, text: Content) -> Bool {
  recipient = phones.of(text.recipient) else return true
  sender = phones.of(text.sender)
  receipt.source == recipient
    or receipt.destination == recipient
    or ((receipt.source is none or receipt.source == sender)
      and (receipt.destination is none or receipt.destination == sender))
}

// The receipt isn't earlier in the same file. Without content, a submission's place may be that of
// its reply, which a receipt can overtake.
spec fn is_in_time(receipt: Receipt, submission: Submission) -> Bool {
  submission.content is none
    or submission.place.file != receipt.place.file
    or submission.place.offset <= receipt.place.offset
}

pub spec fn belongs_to(submissions: [Submission], one: Int, receipt: Receipt) -> Bool {
  fits_alone(submissions, one, receipt.keys)
    and is_in_time(receipt, submissions[one])
    and if submissions[one].content is some(text) { agrees_on_phone(receipt, text) }
}

pub spec fn is_right(fit: Fit, submissions: [Submission], receipt: Receipt) -> Bool {
  match fit {
    :nothing => are_holders(:nothing, submissions, receipt.keys)
    :only(one) => belongs_to(submissions, one, receipt)
    :too_early(one) =>
      fits_alone(submissions, one, receipt.keys) and not is_in_time(receipt, submissions[one])
    :other_phone(one) => fits_alone(submissions, one, receipt.keys)
      and is_in_time(receipt, submissions[one])
      and not belongs_to(submissions, one, receipt)
    :several(a, b) => are_holders(:several(a, b), submissions, receipt.keys)
  }
}

spec fn are_holders(holders: Holders, submissions: [Submission], keys: [Key]) -> Bool {
  match holders {
    :nothing => every at in 0..submissions.size { not fits(submissions, at, keys) }
    :only(one) => fits_alone(submissions, one, keys)
    :several(a, b) => a != b and fits(submissions, a, keys) and fits(submissions, b, keys)
  }
}

// Returns a Fit for each receipt.
pub fn fit_receipts(submissions: [Submission], receipts: [Receipt]) -> List<Fit> {
  claim result.size == receipts.size
  claim every at, fit in result { is_right(fit, submissions, receipts[at]) }

  holders = holders_by_key(submissions)
  var found = List<Fit>()
  for receipt in receipts {
    var quoted = Holders.nothing
    for done, key in receipt.keys {
      invariant are_holders(quoted, submissions, receipt.keys[..done])

      quoted = union(quoted, holders.get(key) else :nothing)
    }

    found.push(match quoted {
      :nothing => :nothing
      :only(one) if precedes(receipt, submissions[one]) => :too_early(one)
      :only(one) if names_another_phone(receipt, submissions[one]) => :other_phone(one)
      :only(one) => :only(one)
      :several(a, b) => :several(a, b)
    })
  }

  found
}

fn precedes(receipt: Receipt, submission: Submission) -> Bool {
  submission.content is not none and receipt.place.is_before(submission.place)
}

// Carriers swap a receipt's two addresses, so it doesn't matter which of them names a phone.
fn names_another_phone(receipt: Receipt, submission: Submission) -> Bool {
  text = submission.content else return false
  recipient = phones.of(text.recipient) else return false
  named = [receipt.source, receipt.destination]
  not named.has(recipient)
    and named.any(phone => phone is not none and phone != phones.of(text.sender))
}

// `holders` is right for `key`, as far as the submissions before `end` go.
spec fn is_right_so_far(holders: Holders, submissions: [Submission], end: Int, key: Key) -> Bool {
  match holders {
    :nothing => every at in 0..end { not holds(submissions, at, key) }
    :only(one) => holds(submissions, one, key)
      and every at in 0..end { at == one or not holds(submissions, at, key) }
    :several(a, b) => a != b and holds(submissions, a, key) and holds(submissions, b, key)
  }
}

spec fn holds(submissions: [Submission], at: Int, key: Key) -> Bool {
  0 <= at < submissions.size and submissions[at].keys.has(key)
}

fn holders_by_key(submissions: [Submission]) -> Map<Key, Holders> {
  claim every key: Key {
    is_right_so_far(result.get(key) else :nothing, submissions, submissions.size, key)
  }

  var holders = Map<Key, Holders>()
  for at, submission in submissions {
    for done, given in submission.keys {
      invariant every key: Key {
        is_right_so_far(holders.get(key) else :nothing, submissions, at, key)
      }

      invariant every key in submission.keys[..done] {
        is_right_so_far(holders.get(key) else :nothing, submissions, at + 1, key)
      }

      holders[given] = union(holders.get(given) else :nothing, :only(at))
    }
  }

  holders
}

fn union(first: Holders, second: Holders) -> Holders {
  match (first, second) {
    (:nothing, _) => second
    (:several(_, _), _) | (_, :nothing) => first
    (:only(_), :several(_, _)) => second
    (:only(a), :only(b)) => if a == b { first } else { :several(a, b) }
  }
}

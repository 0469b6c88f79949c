// Works out what became of each submission, from its reply and the receipts that fit it alone.
import ./identifiers { Key }
import ./matching { Fit }
import ./receipts { Receipt, Verdict }
import ./submissions { Answer, Submission }

pub type Outcome =
  | delivered
  | failed
  | conflicting  // One final receipt says that it arrived, and another that it didn't.
  | unknown      // A receipt has a state that means neither.
  | ambiguous    // Its reply, or a receipt for it, fits another submission too.
  | unusable_id  // No receipt can fit it, since its identifier isn't in the profile's notation.
  | pending
  | unanswered
  | rejected
  | throttled

pub type Ledger {
  pub readonly fits: List<Fit>,             // There's one for each receipt.
  pub readonly credited: List<List<Size>>,  // These are the receipts of each submission.
  pub readonly outcomes: List<Outcome>,     // There's one for each submission.
}

// Some receipt with this verdict belongs to the submission at `at`.
pub spec fn is_told(
  submissions: [Submission],
  receipts: [Receipt],
  at: Int,
  verdict: Verdict,
) -> Bool {
  any receipt in receipts {
    receipt.verdict == verdict and matching.belongs_to(submissions, at, receipt)
  }
}

// Some receipt fits the submission at `at`, and another submission too.
spec fn is_disputed(submissions: [Submission], receipts: [Receipt], at: Int) -> Bool {
  any receipt in receipts {
    matching.fits(submissions, at, receipt.keys)
      and not matching.fits_alone(submissions, at, receipt.keys)
  }
}

// The rule for a submission's outcome.
pub spec fn outcome_of(submissions: [Submission], receipts: [Receipt], at: Int) -> Outcome {
  submission = submissions.get(at) else return :unanswered
  arrived = is_told(submissions, receipts, at, :success)
  failed = is_told(submissions, receipts, at, :failure)
  if arrived and failed { return :conflicting }
  if arrived { return :delivered }
  if failed { return :failed }
  if is_told(submissions, receipts, at, :unclear) { return :unknown }
  if submission.answer is :unanswered { return :unanswered }
  if submission.answer is :throttled { return :throttled }
  if submission.answer is :rejected(_) { return :rejected }
  if submission.answer is :contested or is_disputed(submissions, receipts, at) { return :ambiguous }
  if submission.keys.size == 0 { :unusable_id } else { :pending }
}

pub spec fn Ledger.times_credited(self, submission: Size, receipt: Size) -> Int {
  if submission < @credited.size { @credited[submission].count(own => own == receipt) } else { 0 }
}

pub spec fn is_settled(ledger: Ledger, submissions: [Submission], receipts: [Receipt]) -> Bool {
  ledger.fits.size == receipts.size
    and ledger.credited.size == submissions.size
    and ledger.outcomes.size == submissions.size
    and (every at, fit in ledger.fits { matching.is_right(fit, submissions, receipts[at]) })
    and (every at, outcome in ledger.outcomes { outcome == outcome_of(submissions, receipts, at) })
    and every at: Size {
      every receipt: Size {
        ledger.times_credited(at, receipt) == Int(ledger.fits.get(receipt) == :only(at))
      }
    }
}

pub fn settle(submissions: [Submission], receipts: [Receipt]) -> Ledger {
  claim is_settled(result, submissions, receipts)

  // A receipt is credited to a submission just when it fits that one alone, isn't too early, and
  // doesn't name another phone.
  claim every at, own in result.credited {
    every number, receipt in receipts {
      own.has(number) == matching.belongs_to(submissions, at, receipt)
    }
  }

  // No text has a receipt that its own file shows to be older than the text.
  claim every at, own in result.credited {
    every number, receipt in receipts {
      spec sent = submissions[at]
      if own.has(number) and sent.content is not none and receipt.place.file == sent.place.file {
        receipt.place.offset >= sent.place.offset
      }
    }
  }

  // No text has a receipt that names another phone.
  claim every at, own in result.credited {
    every number, receipt in receipts {
      if own.has(number) and submissions[at].content is some(text) {
        matching.agrees_on_phone(receipt, text)
      }
    }
  }

  // These depend only on the final receipts, so no interim one, and no order, can change them.
  claim every at, outcome in result.outcomes {
    spec arrived = is_told(submissions, receipts, at, :success)
    spec failed = is_told(submissions, receipts, at, :failure)
    (outcome == :delivered) == (arrived and not failed)
      and (outcome == :failed) == (failed and not arrived)
      and (outcome == :conflicting) == (arrived and failed)
      and (outcome == :unknown)
        == (is_told(submissions, receipts, at, :unclear) and not arrived and not failed)
  }

  fits = matching.fit_receipts(submissions, receipts)
  credited = credit(fits, submissions.size)
  disputed = disputed_keys(fits, receipts)
  var outcomes = List<Outcome>()
  for at, submission in submissions {
    invariant outcomes.size == at
    invariant every done, outcome in outcomes { outcome == outcome_of(submissions, receipts, done) }

    prove every number, receipt in receipts {
      credited[at].has(number) == matching.belongs_to(submissions, at, receipt)
    }

    // A receipt that fits this submission and another has put a key of its own among the disputed.
    prove submission.keys.any(key => disputed.has(key)) == is_disputed(submissions, receipts, at)
    outcomes.push(final_outcome(receipts, credited[at]) else open_outcome(submission, disputed))
  }

  Ledger { fits, credited, outcomes }
}

fn credit(fits: [Fit], submission_count: Size) -> List<List<Size>> {
  claim result.size == submission_count
  claim every at, own in result {
    every receipt: Size {
      own.count(each => each == receipt) == Int(fits.get(receipt) == :only(at))
    }
  }

  var credited = List.filled(submission_count, List<Size>())
  for receipt, fit in fits {
    if fit is :only(at) { credited[at].push(receipt) }
  }

  credited
}

fn disputed_keys(fits: [Fit], receipts: [Receipt]) -> Set<Key> {
  claim every key: Key {
    result.has(key) == any at, fit in fits {
      fit is :several(_, _) and at < receipts.size and receipts[at].keys.has(key)
    }
  }

  var disputed = Set<Key>()
  for at, fit in fits {
    if fit is :several(_, _) { disputed.extend(receipts[at].keys) }
  }

  disputed
}

// Returns none if all of the submission's own receipts are interim.
fn final_outcome(receipts: [Receipt], own: [Size]) -> Outcome? {
  arrived = own.any(at => receipts[at].verdict == :success)
  failed = own.any(at => receipts[at].verdict == :failure)
  if arrived {
    return if failed { :conflicting } else { :delivered }
  }

  if failed { return :failed }
  if own.any(at => receipts[at].verdict == :unclear) { :unknown } else { none }
}

fn open_outcome(submission: Submission, disputed: Set<Key>) -> Outcome {
  match submission.answer {
    :unanswered => :unanswered
    :throttled => :throttled
    :rejected(_) => :rejected
    :contested => :ambiguous
    :accepted(_) if submission.keys.is_empty() => :unusable_id
    :accepted(_) if submission.keys.any(key => disputed.has(key)) => :ambiguous
    :accepted(_) => :pending
  }
}

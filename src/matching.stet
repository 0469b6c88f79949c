// Finds the submissions that each receipt fits. It looks at all of the files together, so a receipt
// may come on another connection, or even before the reply that it quotes.
import ./identifiers { Key }
import ./receipts { Receipt }
import ./submissions { Submission }

// Which submissions fit, by their positions. `several` names two, though there may be more.
pub type Fit = nothing | only(Size) | several(Size, Size)

// The submission at `at` has an identifier that's among `keys`.
pub spec fn fits(submissions: [Submission], at: Int, keys: [Key]) -> Bool {
  0 <= at < submissions.size and any key in keys { submissions[at].keys.has(key) }
}

pub spec fn fits_alone(submissions: [Submission], one: Int, keys: [Key]) -> Bool {
  fits(submissions, one, keys)
    and every at in 0..submissions.size { at == one or not fits(submissions, at, keys) }
}

pub spec fn is_right(fit: Fit, submissions: [Submission], keys: [Key]) -> Bool {
  match fit {
    :nothing => every at in 0..submissions.size { not fits(submissions, at, keys) }
    :only(one) => fits_alone(submissions, one, keys)
    :several(a, b) => a != b and fits(submissions, a, keys) and fits(submissions, b, keys)
  }
}

// Returns a Fit for each receipt.
pub fn fit_receipts(submissions: [Submission], receipts: [Receipt]) -> List<Fit> {
  claim result.size == receipts.size
  claim every at, fit in result { is_right(fit, submissions, receipts[at].keys) }

  holders = holders_by_key(submissions)
  var found = List<Fit>()
  for at, receipt in receipts {
    invariant found.size == at

    var fit = Fit.nothing
    for done, key in receipt.keys {
      invariant is_right(fit, submissions, receipt.keys[..done])

      fit = union(fit, holders.get(key) else :nothing)
    }

    found.push(fit)
  }

  found
}

// `fit` is right for `key`, as far as the submissions before `end` go.
spec fn is_right_so_far(fit: Fit, submissions: [Submission], end: Int, key: Key) -> Bool {
  match fit {
    :nothing => every at in 0..end { not holds(submissions, at, key) }
    :only(one) => holds(submissions, one, key)
      and every at in 0..end { at == one or not holds(submissions, at, key) }
    :several(a, b) => a != b and holds(submissions, a, key) and holds(submissions, b, key)
  }
}

spec fn holds(submissions: [Submission], at: Int, key: Key) -> Bool {
  0 <= at < submissions.size and submissions[at].keys.has(key)
}

fn holders_by_key(submissions: [Submission]) -> Map<Key, Fit> {
  claim every key: Key {
    is_right_so_far(result.get(key) else :nothing, submissions, submissions.size, key)
  }

  var holders = Map<Key, Fit>()
  for at, submission in submissions {
    for done, given in submission.keys {
      invariant every key: Key {
        is_right_so_far(holders.get(key) else :nothing, submissions, at, key)
      }

      invariant every key in submission.keys[..done] {
        is_right_so_far(holders.get(key) else :nothing, submissions, at + 1, key)
      }

      holders[given] = union(holders.get(given) else :nothing, :only(at))
    }
  }

  holders
}

fn union(first: Fit, second: Fit) -> Fit {
  match (first, second) {
    (:nothing, _) => second
    (:several(_, _), _) | (_, :nothing) => first
    (:only(_), :several(_, _)) => second
    (:only(a), :only(b)) => if a == b { first } else { :several(a, b) }
  }
}

// Says whether sendings that share a reference can be taken for separate texts. This is the second
// of NOTES.md's three steps, and plans.tests has the notation of the examples.
import ./sendings { Sending }
import ./submissions { Piece }

pub fn can_tell_apart(sendings: [Sending]) -> Bool {
  if not are_finished(sendings) { return false }

  // A sending that stops is let off, since it can't pass for a delivered text (`A1 A2 A1#`). One
  // that's repeated whole is compared just once (`A1 A2 B1 B2 A1 A2`).
  wordings = sendings.map(each => each.wording())
  originals = with_own_segment(sendings, wordings)
  var compared = Set<List<Piece>>(), original = Set<List<Piece>>()
  for at, sending in sendings {
    if sending.stops() { continue }
    compared.add(wordings[at])
    if originals.has(at) { original.add(wordings[at]) }
  }

  // Segments that are sent again can look like another text (`A1 A2 B1 B2 A1 B2`). They can't have,
  // if both of these hold.
  each_has_own_segment = original.size == compared.size
  each_has_own_segment and all_differ_somewhere(compared, sendings[0].total)
}

// The rest of an unfinished sending may be among later segments (`A1 B1 B2`), or on another
// connection (`A1 A2 | B1`). So only the last on a sole connection may be unfinished (`A1 A2 B1`).
fn are_finished(sendings: [Sending]) -> Bool {
  last = sendings.size - 1
  sendings[..last].all(each => each.is_finished())
    and (sendings[last].is_finished() or sendings[last].shares_connection(sendings[0]))
}

// There's a segment number at which they all have different words. There is in `H1 A2 H1 B2`, but
// not in `H1 A2 H1 T2 B1 T2`.
fn all_differ_somewhere(wordings: Set<List<Piece>>, total: Int) -> Bool {
  any index in 0..total {
    Set.of(wordings.filter_map(wording => wording.get(index))).size == wordings.size
  }
}

// Returns the sendings that have a segment which can only be theirs. `wordings` has each sending's.
fn with_own_segment(sendings: [Sending], wordings: [List<Piece>]) -> Set<Size> {
  var firsts = Map<Piece, Size?>()
  for at, wording in wordings {
    for piece in wording {
      edit first = firsts.get_or_insert(piece, at)
      earlier = first else continue

      // A segment is the first sending's to have it. But connections have no order, so it's
      // nobody's if another wording has it on another connection, as with B1 in
      // `A1 T2 B1 T2 | B1#`.
      if not sendings[earlier].shares_connection(sendings[at]) and wordings[earlier] != wording {
        first = none
      }
    }
  }

  trusted = trusted_segment_counts(sendings)
  Set.of(firsts.filter_map((piece, first) => {
    if first is some(at) and piece.number <= trusted[at] { at } else { none }
  }))
}

// An opening that another text has could be a repeat, and what follows could be the rest of a
// sending that stopped. Returns how many of each sending's first segments can't be such a rest.
fn trusted_segment_counts(sendings: [Sending]) -> List<Int> {
  var counts = sendings.map(each => each.total)
  positions = List.filled_by(sendings.size, at => Size(at))
  stopped = positions.filter(at => sendings[at].stops()).sorted_by(at => sendings[at].latest.size)
  shortest = stopped.first() else return counts
  shortest_elsewhere =
    stopped.first_where(at => not sendings[at].shares_connection(sendings[shortest]))
  for _, with_one_opening in positions.group_by(at => sendings[at].latest[0].piece) {
    // No other text has this opening, as in `A1# B1# A1 A2`.
    if have_same_words(sendings, with_one_opening) { continue }
    for at in with_one_opening {
      // It may have stopped on another connection (`A1 A2 A1 B2 | B1#`).
      other = if sendings[at].shares_connection(sendings[shortest]) {
        shortest_elsewhere
      } else {
        shortest
      }

      if other is some(stop) { counts[at] = sendings[stop].latest.size }

      // Or it may have stopped just before (`A1 A2 B1# A1 B2`).
      if at > 0 and sendings[at - 1].stops() {
        counts[at] = min(counts[at], sendings[at - 1].latest.size)
      }
    }
  }

  counts
}

// The chosen sendings have the same words, as far as each goes.
pub fn have_same_words(sendings: [Sending], chosen: [Size]) -> Bool {
  longest = chosen.max_by(at => sendings[at].latest.size) else return true
  chosen.all(at => sendings[at].latest.all(send => sendings[longest].allows(send.piece)))
}

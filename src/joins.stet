// Joins each sending that wasn't accepted in full to its retry. This is the last of NOTES.md's
// three steps, and plans.tests has the notation of the examples.
import graph { UnionFind }
import ./retry_rule { retry_among }
import ./sendings { Send, Sending }
import ./submissions { Piece }
import ./tangles

// Returns a number for each of `sends`, which it shares with the others of its text. Returns none
// if a segment could be one text's retry, or else part of a text with other words (`A1 T2# B1 T2`).
pub fn text_numbers(sends: [Send], sendings: [Sending]) -> List<Size>? {
  var sending_of = List.filled(sends.size, Size(0))
  for at, sending in sendings {
    for send in sending.sends { sending_of[send.at] = at }
  }

  var texts = UnionFind.new()
  for linked in linked_sendings(sends, sendings, sending_of) {
    if not tangles.have_same_words(sendings, linked) { return none }
    join(sendings, sending_of, linked, edit texts)
  }

  sending_of.map(at => texts.find(at))
}

// Two sendings are linked if a segment of one could be the retry of one that the other didn't get
// accepted. Returns each set of linked sendings, in order.
fn linked_sendings(sends: [Send], sendings: [Sending], sending_of: [Size]) -> List<List<Size>> {
  var links = UnionFind.new()

  // This has the first and the last sending whose connection ended without the piece's acceptance.
  // Linking to those two links to any between them as well.
  var left_over = Map<Piece, (Size, Size)>()

  // On its own connection, a segment's retry is the next attempt at it (`A1 A2# A1 A2`).
  for connection in sends.chunks_by(send => send.connection) {
    var unaccepted = Map<Piece, Size>()
    for send in connection {
      own = sending_of[send.at]
      if unaccepted.swap_remove(send.piece) is some(earlier) { _ = links.union(earlier, own) }
      if not send.is_accepted { unaccepted[send.piece] = own }
    }

    for piece, own in unaccepted { left_over.get_or_insert(piece, (own, own)).1 = own }
  }

  // If it has none there, it could be on any other, even an earlier one (`A1 A2 | A1#`).
  for at, sending in sendings {
    for send in sending.latest {
      (first, last) = left_over.get(send.piece) else continue
      for other in [first, last] {
        if not sendings[other].shares_connection(sending) { _ = links.union(other, at) }
      }
    }
  }

  labels = links.labels(sendings.size)
  List.filled_by(sendings.size, at => Size(at)).group_by(at => labels[at]).values()
}

// Joins each of the linked sendings that wasn't accepted in full to its retry, if it finds one.
fn join(sendings: [Sending], sending_of: [Size], linked: [Size], edit texts: UnionFind) {
  whole = linked.filter(at => sendings[at].is_whole())
  accepted = whole.first_where(at => sendings[at].is_accepted_in_full())
  for at in linked {
    if sendings[at].is_accepted_in_full() { continue }

    // One that was resumed joins what resumed it, even if that stops too (`A1# B1 B2 B3 A1 A2#`).
    retry = sendings[at].resumed_at.map(send => sending_of[send])
      else retry_among(whole, at, each => sendings[each].file())
      else continue

    // Two files' sendings can join each other, when a third has their retry
    // (`A1 A2# | A1 A2! | A1 A2`).
    is_ring = not texts.union(at, retry)
    if is_ring and accepted is some(full) { _ = texts.union(at, full) }
  }
}

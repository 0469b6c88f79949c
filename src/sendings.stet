// Tells apart texts that share a reference, by reading their attempts as sendings. A sending is a
// text's segments in order on one connection, with their own retries.
import graph { UnionFind }
import ./retry_rule { retry_among }
import ./submissions { Piece, Submission }

// One attempt. `at` is its position among those that share the reference.
data Send {
  at: Size,
  piece: Piece,
  file: Size,
  connection: Int,
  is_accepted: Bool,
  is_refused: Bool,
}

type Sending {
  total: Int,
  sends: List<Send> = [],
  latest: List<Send> = [],     // The last attempt at each of the segments that it got to.
  is_overtaken: Bool = false,  // Another's retry came in place of its next segment.
  resumed_by: Size? = none,    // A later sending retried all of its segments, and then went on.
}

fn Sending.add(edit self, send: Send) {
  from send

  @sends.push(send)
  index = send.piece.number - 1
  if index == @latest.size { @latest.push(send) } else { @latest[index] = send }
}

fn Sending.file(self) -> Size { @sends[0].file }
fn Sending.wording(self) -> List<Piece> { @latest.map(send => send.piece) }
fn Sending.is_whole(self) -> Bool { @latest.size == @total }

fn Sending.goes_on_with(self, piece: Piece) -> Bool {
  piece.number == @latest.size + 1 and not @is_overtaken
}

// A refusal explains why it isn't whole.
fn Sending.stops(self) -> Bool {
  not @is_whole() and (@latest[@latest.size - 1].is_refused or @sends[@sends.size - 1].is_refused)
}

fn Sending.is_finished(self) -> Bool { @is_whole() or @stops() }

fn Sending.is_accepted_in_full(self) -> Bool {
  @is_whole() and @latest.all(send => send.is_accepted)
}

// It has these words for that segment, or didn't get that far.
fn Sending.allows(self, piece: Piece) -> Bool {
  @latest.get(piece.number - 1) is not some(send) or send.piece == piece
}

// Returns a number for each attempt, which it shares with the others of its text. Returns none if
// the texts can't be told apart.
pub fn owners(submissions: [Submission], attempts: [Size]) -> List<Size>? {
  total = Int(submissions[attempts[0]].segment_count())
  sends = List.filled_by(attempts.size, at => send_of(submissions[attempts[at]], at))
  var split = Split { total }
  for stretch in sends.chunks_by(send => send.connection) {
    if not split.add_connection(stretch) { return none }
  }

  if not split.are_finished() or not split.are_distinct() { return none }

  var texts = UnionFind.new()
  for linked in split.linked_sendings() {
    // Otherwise some segment could belong to either of two texts.
    if not split.agree(linked) { return none }
    split.join(linked, edit texts)
  }

  var found = List.filled(attempts.size, Size(0))
  for at, sending in split.sendings {
    for send in sending.sends { found[send.at] = texts.find(at) }
  }

  found
}

fn send_of(submission: Submission, at: Size) -> Send {
  Send {
    at,
    piece: submission.piece(),
    file: submission.place.file,
    connection: submission.connection,
    is_accepted: submission.answer is :accepted(_),
    is_refused: submission.answer is :rejected(_) | :throttled,
  }
}

// The sendings of one reference, which are named by their positions.
type Split {
  total: Int,
  sendings: List<Sending> = [],

  // Two sendings are linked if a segment of one could be the retry that the other is owed.
  links: UnionFind = UnionFind.new(),

  // The first and the last sending whose connection ended without this being accepted.
  left_over: Map<Piece, (Size, Size)> = Map(),

  // These two are about the connection that's being read.
  owed: Map<Piece, Size> = Map(),  // The sending that has yet to get each of these accepted.
  replay: Replay? = none,
}

// A run of retries, in order from a sending's first segment. They may turn out to be a new sending.
// `start` is where they begin among its sends, and `reached` is the highest segment so far.
data Replay { sending: Size, start: Size, reached: Int }

// Returns false if a segment is out of order. A retry may come at any later time on its connection.
fn Split.add_connection(edit self, stretch: [Send]) -> Bool {
  from stretch

  if stretch[0].piece.number != 1 { return false }

  for send in stretch {
    debtor = @owed.swap_remove(send.piece)
    replay = @replay.take()
    if debtor is some(retried) and @is_retry(send.piece, retried, replay) {
      @replay = @replay_after(send.piece, retried, replay)
      @add(retried, send)
      edit current = @sendings[@sendings.size - 1]
      if current.goes_on_with(send.piece) { current.is_overtaken = true }
      continue
    }

    if send.piece.number == 1 {
      @sendings.push(Sending { total: @total })
    } else if replay is some(run) and @begins_anew(run, send.piece) {
      @split_off(run, send.piece)
    } else if not @current().goes_on_with(send.piece) {
      return false
    }

    @add(@sendings.size - 1, send)
    if debtor is some(earlier) { _ = @links.union(earlier, @sendings.size - 1) }
  }

  for piece, owner in replace(edit @owed, Map()) {
    @left_over.get_or_insert(piece, (owner, owner)).1 = owner
  }

  @replay = none
  true
}

fn Split.current(self) -> read Sending { @sendings[@sendings.size - 1] }

fn Split.positions(self) -> List<Size> { List.filled_by(@sendings.size, at => at) }

fn Split.share_connection(self, a: Size, b: Size) -> Bool {
  @sendings[a].sends[0].connection == @sendings[b].sends[0].connection
}

fn Split.add(edit self, owner: Size, send: Send) {
  from send

  @sendings[owner].add(send)
  if not send.is_accepted { @owed[send.piece] = owner }
}

// A segment that `debtor` is owed goes on with the current sending if it can, except in a replay.
fn Split.is_retry(self, piece: Piece, debtor: Size, replay: Replay?) -> Bool {
  if replay is some(run) and @extends(run, piece) { return debtor == run.sending }
  not @current().goes_on_with(piece)
}

fn Split.extends(self, run: Replay, piece: Piece) -> Bool {
  piece.number == run.reached + 1 and @sendings[run.sending].allows(piece)
}

fn Split.replay_after(self, piece: Piece, retried: Size, before: Replay?) -> Replay? {
  if piece.number == 1 {
    // No sending can begin in the middle of another.
    if not @current().is_finished() { return none }
    return Replay { sending: retried, start: @sendings[retried].sends.size, reached: 1 }
  }

  run = try before
  if run.sending != retried or piece.number > run.reached + 1 { return none }
  Replay { ..run, reached: max(run.reached, piece.number) }
}

// The replay has come to a segment that's no retry, and isn't simply going on with the current one.
fn Split.begins_anew(self, run: Replay, piece: Piece) -> Bool {
  @extends(run, piece)
    and not (run.sending == @sendings.size - 1 and @current().goes_on_with(piece))
}

// Makes the replay's sends into a new sending, which `next` will go on with.
fn Split.split_off(edit self, run: Replay, next: Piece) {
  new = @sendings.size
  replayed = replace(edit @sendings[run.sending], Sending { total: @total })
  for send in replayed.sends[..run.start] { @sendings[run.sending].add(send) }
  if next.number > replayed.latest.size { @sendings[run.sending].resumed_by = new }

  @sendings.push(Sending { total: @total })
  for send in replayed.sends[run.start..] {
    _ = @owed.swap_remove(send.piece)
    @add(new, send)
  }

  _ = @links.union(run.sending, new)
}

// The rest of an unfinished sending may be among later segments, or another connection's.
fn Split.are_finished(self) -> Bool {
  last = @sendings.size - 1
  @sendings[..last].all(each => each.is_finished())
    and (@sendings[last].is_finished() or @share_connection(0, last))
}

// Segments that are sent again can look like another text. They can't have, if each wording has a
// segment of its own, and there's a segment number at which they all have different words. A
// sending that stops is let off, since it can't pass for a delivered text.
fn Split.are_distinct(self) -> Bool {
  all = @sendings.map(each => each.wording())
  originals = @originals(all)
  var wordings = Set<List<Piece>>(), original_wordings = Set<List<Piece>>()
  for at, sending in @sendings {
    if sending.stops() { continue }
    wordings.add(all[at])
    if originals.has(at) { original_wordings.add(all[at]) }
  }

  original_wordings.size == wordings.size and any index in 0..@total {
    Set.of(wordings.filter_map(wording => wording.get(index))).size == wordings.size
  }
}

// The sendings with a segment that can only be theirs. They're the first to have it, and no other
// wording has it on another connection. `wordings` has each sending's.
fn Split.originals(self, wordings: [List<Piece>]) -> Set<Size> {
  var origins = Map<Piece, Size?>()
  for at, wording in wordings {
    for piece in wording {
      edit origin = origins.get_or_insert(piece, at)
      first = origin else continue
      if not @share_connection(first, at) and wordings[first] != wording { origin = none }
    }
  }

  limits = @own_segment_limits()
  Set.of(origins.filter_map((piece, origin) => {
    if origin is some(at) and piece.number <= limits[at] { at } else { none }
  }))
}

// An opening that another text has could be a repeat, followed by the rest of a sending that
// stopped just before or on another connection. Returns each sending's last segment that can't be
// that rest.
fn Split.own_segment_limits(self) -> List<Int> {
  var limits = List.filled(@sendings.size, @total)
  stops =
    @positions().filter(at => @sendings[at].stops()).sorted_by(at => @sendings[at].latest.size)
  shortest = stops.first() else return limits
  elsewhere = stops.first_where(at => not @share_connection(at, shortest))
  for _, alike in @positions().group_by(at => @sendings[at].latest[0].piece) {
    if @agree(alike) { continue }
    for at in alike {
      other = if @share_connection(at, shortest) { elsewhere } else { shortest }
      if other is some(stop) { limits[at] = @sendings[stop].latest.size }
      if at > 0 and @sendings[at - 1].stops() {
        limits[at] = min(limits[at], @sendings[at - 1].latest.size)
      }
    }
  }

  limits
}

// Adds the links between connections, and returns each set of linked sendings, in order.
fn Split.linked_sendings(edit self) -> List<List<Size>> {
  for at, sending in @sendings {
    for send in sending.latest {
      (first, last) = @left_over.get(send.piece) else continue
      for debtor in [first, last] {
        if not @share_connection(debtor, at) { _ = @links.union(debtor, at) }
      }
    }
  }

  labels = @links.labels(@sendings.size)
  @positions().group_by(at => labels[at]).values()
}

// They have the same words, as far as each goes.
fn Split.agree(self, chosen: [Size]) -> Bool {
  longest = chosen.max_by(at => @sendings[at].latest.size) else return true
  chosen.all(at => @sendings[at].latest.all(send => @sendings[longest].allows(send.piece)))
}

// Joins each of the linked sendings that wasn't accepted in full to a whole one, if it finds any.
fn Split.join(self, linked: [Size], edit texts: UnionFind) {
  whole = linked.filter(at => @sendings[at].is_whole())
  accepted = whole.first_where(at => @sendings[at].is_accepted_in_full())
  for at in linked {
    if @sendings[at].is_accepted_in_full() { continue }
    retry = @sendings[at].resumed_by
      else retry_among(whole, at, each => @sendings[each].file())
      else continue

    // The refused sendings of two files can join each other, and then a third may have their retry.
    is_ring = not texts.union(at, retry)
    if is_ring and accepted is some(full) { _ = texts.union(at, full) }
  }
}

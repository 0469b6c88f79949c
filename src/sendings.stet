// Tells apart texts that share a reference, by reading their attempts as sendings. A sending is a
// text's segments in order on one connection, with their own retries.
import ./joins
import ./submissions { Piece, Submission }
import ./tangles

// One attempt. `at` is its position among those that share the reference.
pub data Send {
  at: Size,
  piece: Piece,
  file: Size,
  connection: Int,
  is_accepted: Bool,
  is_refused: Bool,
}

pub type Sending {
  pub readonly total: Int,
  pub readonly sends: List<Send> = [],
  pub readonly latest: List<Send> = [],  // The last attempt at each of the segments that it got to.
  is_overtaken: Bool = false,            // Another's retry came in place of its next segment.
  // All its segments were retried, and this attempt went on.
  pub readonly resumed_at: Size? = none,
}

fn Sending.add(edit self, send: Send) {
  from send

  @sends.push(send)
  index = send.piece.number - 1
  if index == @latest.size { @latest.push(send) } else { @latest[index] = send }
}

pub fn Sending.file(self) -> Size { @sends[0].file }

pub fn Sending.shares_connection(self, other: Sending) -> Bool {
  @sends[0].connection == other.sends[0].connection
}

pub fn Sending.wording(self) -> List<Piece> { @latest.map(send => send.piece) }
pub fn Sending.is_whole(self) -> Bool { @latest.size == @total }

fn Sending.goes_on_with(self, piece: Piece) -> Bool {
  piece.number == @latest.size + 1 and not @is_overtaken
}

// A refusal explains why it isn't whole.
pub fn Sending.stops(self) -> Bool {
  not @is_whole() and (@latest[@latest.size - 1].is_refused or @sends[@sends.size - 1].is_refused)
}

pub fn Sending.is_finished(self) -> Bool { @is_whole() or @stops() }

pub fn Sending.is_accepted_in_full(self) -> Bool {
  @is_whole() and @latest.all(send => send.is_accepted)
}

// It has these words for that segment, or didn't get that far.
pub fn Sending.allows(self, piece: Piece) -> Bool {
  @latest.get(piece.number - 1) is not some(send) or send.piece == piece
}

// Returns a number for each attempt, which it shares with the others of its text. Returns none if
// the texts can't be told apart.
pub fn owners(submissions: [Submission], attempts: [Size]) -> List<Size>? {
  total = Int(submissions[attempts[0]].segment_count())
  sends = List.filled_by(attempts.size, at => send_of(submissions[attempts[at]], at))
  var split = Split { total }
  for stretch in sends.chunks_by(send => send.connection) {
    if not split.add_connection(stretch) { return none }
  }

  if not tangles.can_tell_apart(split.sendings) { return none }
  joins.text_numbers(sends, split.sendings)
}

fn send_of(submission: Submission, at: Size) -> Send {
  Send {
    at,
    piece: submission.piece(),
    file: submission.place.file,
    connection: submission.connection,
    is_accepted: submission.answer is :accepted(_),
    is_refused: submission.answer is :rejected(_) | :throttled,
  }
}

// The sendings of one reference, which are named by their positions.
type Split {
  total: Int,
  sendings: List<Sending> = [],

  // These two are about the connection that's being read.
  owed: Map<Piece, Size> = Map(),  // The sending that has yet to get each of these accepted.
  replay: Replay? = none,
}

// A run of retries, in order from a sending's first segment. They may turn out to be a new sending.
// `start` is where they begin among its sends, and `reached` is the highest segment so far.
data Replay { sending: Size, start: Size, reached: Int }

// Returns false if a segment is out of order. A retry may come at any later time on its connection.
fn Split.add_connection(edit self, stretch: [Send]) -> Bool {
  from stretch

  if stretch[0].piece.number != 1 { return false }

  for send in stretch {
    debtor = @owed.swap_remove(send.piece)
    replay = @replay.take()
    if debtor is some(retried) and @is_retry(send.piece, retried, replay) {
      @replay = @replay_after(send.piece, retried, replay)
      @add(retried, send)
      edit current = @sendings[@sendings.size - 1]
      if current.goes_on_with(send.piece) { current.is_overtaken = true }
      continue
    }

    if send.piece.number == 1 {
      @sendings.push(Sending { total: @total })
    } else if replay is some(run) and @begins_anew(run, send.piece) {
      @split_off(run, send)
    } else if not @current().goes_on_with(send.piece) {
      return false
    }

    @add(@sendings.size - 1, send)
  }

  @owed = Map()
  @replay = none
  true
}

fn Split.current(self) -> read Sending { @sendings[@sendings.size - 1] }

fn Split.add(edit self, owner: Size, send: Send) {
  from send

  @sendings[owner].add(send)
  if not send.is_accepted { @owed[send.piece] = owner }
}

// A segment that `debtor` is owed goes on with the current sending if it can, except in a replay.
fn Split.is_retry(self, piece: Piece, debtor: Size, replay: Replay?) -> Bool {
  if replay is some(run) and @extends(run, piece) { return debtor == run.sending }
  not @current().goes_on_with(piece)
}

fn Split.extends(self, run: Replay, piece: Piece) -> Bool {
  piece.number == run.reached + 1 and @sendings[run.sending].allows(piece)
}

fn Split.replay_after(self, piece: Piece, retried: Size, before: Replay?) -> Replay? {
  if piece.number == 1 {
    // No sending can begin in the middle of another.
    if not @current().is_finished() { return none }
    return Replay { sending: retried, start: @sendings[retried].sends.size, reached: 1 }
  }

  run = try before
  if run.sending != retried or piece.number > run.reached + 1 { return none }
  Replay { ..run, reached: max(run.reached, piece.number) }
}

// The replay has come to a segment that's no retry, and isn't simply going on with the current one.
fn Split.begins_anew(self, run: Replay, piece: Piece) -> Bool {
  @extends(run, piece)
    and not (run.sending == @sendings.size - 1 and @current().goes_on_with(piece))
}

// Makes the replay's sends into a new sending, which `next` will go on with.
fn Split.split_off(edit self, run: Replay, next: Send) {
  new = @sendings.size
  replayed = replace(edit @sendings[run.sending], Sending { total: @total })
  for send in replayed.sends[..run.start] { @sendings[run.sending].add(send) }
  if next.piece.number > replayed.latest.size { @sendings[run.sending].resumed_at = next.at }

  @sendings.push(Sending { total: @total })
  for send in replayed.sends[run.start..] {
    _ = @owed.swap_remove(send.piece)
    @add(new, send)
  }
}

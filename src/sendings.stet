// Reads the attempts that share a reference as sendings. A sending is a text's segments in order on
// one connection, with their own retries. This is the first of NOTES.md's three steps, and
// plans.tests has the notation of the examples.
import ./submissions { Piece, Submission }

// One attempt. `at` is its position among those that share the reference.
pub data Send {
  at: Size,
  piece: Piece,
  file: Size,
  connection: Int,
  is_accepted: Bool,
  is_refused: Bool,
}

pub fn send_of(submission: Submission, at: Size) -> Send {
  Send {
    at,
    piece: submission.piece(),
    file: submission.place.file,
    connection: submission.connection,
    is_accepted: submission.answer is :accepted(_),
    is_refused: submission.answer is :rejected(_) | :throttled,
  }
}

pub type Sending {
  pub readonly total: Int,
  pub readonly sends: List<Send> = [],
  pub readonly latest: List<Send> = [],  // The last attempt at each of the segments that it got to.

  // If a later sending retried all of its segments and then went on, this is the attempt with which
  // it did so, as A2 is in `A1# B1 B2 A1 A2`.
  pub readonly resumed_at: Size? = none,
}

fn Sending.add(edit self, send: Send) {
  from send

  @sends.push(send)
  index = send.piece.number - 1
  if index == @latest.size { @latest.push(send) } else { @latest[index] = send }
}

pub fn Sending.file(self) -> Size { @sends[0].file }

pub fn Sending.shares_connection(self, other: Sending) -> Bool {
  @sends[0].connection == other.sends[0].connection
}

pub fn Sending.wording(self) -> List<Piece> { @latest.map(send => send.piece) }
pub fn Sending.is_whole(self) -> Bool { @latest.size == @total }

// A refusal explains why it isn't whole. Of three segments, that can be the furthest one's
// (`A1 A2#`) or the last attempt's (`A1# A2 A1#`).
pub fn Sending.stops(self) -> Bool {
  not @is_whole() and (@latest[@latest.size - 1].is_refused or @sends[@sends.size - 1].is_refused)
}

pub fn Sending.is_finished(self) -> Bool { @is_whole() or @stops() }

pub fn Sending.is_accepted_in_full(self) -> Bool {
  @is_whole() and @latest.all(send => send.is_accepted)
}

// It has these words for that segment, or didn't get that far.
pub fn Sending.allows(self, piece: Piece) -> Bool {
  @latest.get(piece.number - 1) is not some(send) or send.piece == piece
}

// Returns the sendings of texts that have `total` segments, or none if a segment is out of order.
pub fn read(sends: [Send], total: Int) -> List<Sending>? {
  var sendings = List<Sending>()
  for connection in sends.chunks_by(send => send.connection) {
    var reader = Reader { total }
    for send in connection {
      if not reader.read(send) { return none }
    }

    sendings.append(take reader.sendings)
  }

  sendings
}

// Reads one connection. Its sendings are named by their positions, and the last is the current one.
type Reader {
  total: Int,
  sendings: List<Sending> = [],
  next_number: Int? = none,              // The current sending can go on with this segment.
  unaccepted: Map<Piece, Size> = Map(),  // The sending that each of these could be a retry for.
  retry_run: RetryRun? = none,
}

// The attempts just before, if they're all retries for one sending, in order from its segment 1.
// They're its own retries if the run ends there (`A1# A2 A1`), and the start of a new sending if it
// goes on (`A1# A2 A1 A2`).
data RetryRun {
  sending: Size,
  start: Size,   // This is where they begin among that sending's attempts.
  reached: Int,  // This is the highest segment so far.
}

// What an attempt is to the sendings before it.
type Role =
  | first_segment
  | next_segment
  | retry(sending: Size)
  | past_retries(RetryRun)  // It shows that the run began a new sending.
  | out_of_order

// Returns false if the segment is out of order.
fn Reader.read(edit self, send: Send) -> Bool {
  from send

  run = @retry_run.take()
  match @role_of(send.piece, @unaccepted.swap_remove(send.piece), run) {
    :first_segment => {
      @sendings.push(Sending { total: @total })
      @go_on(send)
    }
    :next_segment => @go_on(send)
    :retry(sending) => @retry(sending, send, run)
    :past_retries(retries) => {
      @split_off(retries, send)
      @go_on(send)
    }
    :out_of_order => return false
  }

  true
}

// `waiting` is the sending that has yet to get this piece accepted, if any has.
fn Reader.role_of(self, piece: Piece, waiting: Size?, run: RetryRun?) -> Role {
  is_next = @next_number == piece.number

  // A run takes its next segment only if that has its own sending's words. Other words can be the
  // current sending's (`A1# A2 B1# A1 B2`).
  if run is some(retries)
      and piece.number == retries.reached + 1
      and @sendings[retries.sending].allows(piece) {
    // That wasn't accepted either, so it's one more retry (`A1# A2# A1 A2`).
    if waiting == retries.sending { return :retry(retries.sending) }

    // The current sending was retried, and just goes on (`A1# A1 A2`).
    if is_next and retries.sending == @sendings.size - 1 { return :next_segment }
    return :past_retries(retries)
  }

  // Going on comes before an earlier sending's retry, so `A1 A2# A1 A2` is two sendings.
  if is_next { return :next_segment }

  // A retry may come at any later time on its connection (`A1 A2# B1 B2 A2`).
  if waiting is some(sending) { return :retry(sending) }
  if piece.number == 1 { :first_segment } else { :out_of_order }
}

fn Reader.go_on(edit self, send: Send) {
  from send

  @add(@sendings.size - 1, send)
  @next_number = send.piece.number + 1
}

fn Reader.retry(edit self, sending: Size, send: Send, run: RetryRun?) {
  from send

  @retry_run = @run_after(send.piece, sending, run)
  @add(sending, send)

  // It came in place of the current sending's next segment, so that one can't go on. Otherwise a
  // repeat could pass for B2 in `A1# A2# B1# A1 A2 A2`.
  if @next_number == send.piece.number { @next_number = none }
}

fn Reader.add(edit self, sending: Size, send: Send) {
  from send

  @sendings[sending].add(send)
  if not send.is_accepted { @unaccepted[send.piece] = sending }
}

// Returns the run that there is after `piece` is retried for `sending`.
fn Reader.run_after(self, piece: Piece, sending: Size, before: RetryRun?) -> RetryRun? {
  if piece.number == 1 {
    // No sending can begin in the middle of another, so the last T2 is B's in `A1# T2 B1 A1 T2`.
    if not @sendings[@sendings.size - 1].is_finished() { return none }
    return RetryRun { sending, start: @sendings[sending].sends.size, reached: 1 }
  }

  // The run may retry its own segments as it goes (`A1# A2# B1# A1 A2# A2 A3`).
  run = try before
  if run.sending != sending or piece.number > run.reached + 1 { return none }
  RetryRun { ..run, reached: max(run.reached, piece.number) }
}

// Moves the run's attempts to a new sending, which `next` will go on with.
fn Reader.split_off(edit self, run: RetryRun, next: Send) {
  retried = replace(edit @sendings[run.sending], Sending { total: @total })
  for send in retried.sends[..run.start] { @sendings[run.sending].add(send) }
  if next.piece.number > retried.latest.size { @sendings[run.sending].resumed_at = next.at }

  @sendings.push(Sending { total: @total })
  for send in retried.sends[run.start..] {
    _ = @unaccepted.swap_remove(send.piece)
    @add(@sendings.size - 1, send)
  }
}

// Compares the statements and the totals with a slow, plain model, on generated sessions. The model
// is told which segments make each multipart text, and the last test holds that to the report.
import ./outline
import ./customers
import ./grouping
import ./lines
import ./samples { bill_of, of_files }
import ./statements
import ./traffic { Traffic }
import ./wire

// These are few, so that sends are often alike. SHOP has no customer.
type Sender = bank | shop
type Words = hi | bye
type Number = u8 where 1 <= it <= 2
type Digit = Int where 0 <= it <= 2
type State = delivrd | undeliv | expired | enroute

data Told { state: State, minute: Digit?, error: Digit? }
type Receipts = List<Told> where it.size <= 3
type Reply = throttled | rejected(Digit) | unanswered | accepted(Receipts)

// One with a number is a segment of a two-part text.
data Send { sender: Sender, words: Words, number: Number?, reply: Reply }
type Sends = List<Send> where it.size <= 12
type Files = List<Sends> where it.size <= 4

fn Sender.address(self) -> Text { @name.upper_ascii() }

fn Send.receipts(self) -> [Told] {
  if @reply is :accepted(told) { told } else { [] }
}

fn Send.encode(self, id: u32) -> List<u8> {
  sent = if @number is some(number) {
    wire.segment(id, number, 2, @words.name, sender: @sender.address())
  } else {
    wire.submit(id, @words.name, sender: @sender.address())
  }

  reply: List<u8> = match @reply {
    :throttled => wire.throttle(id)
    :rejected(digit) => wire.reject(id, u32(digit + 1))
    :unanswered => []
    :accepted(_) => wire.accept(id, "{id}")
  }

  sent + reply + @receipts().flat_map(told => {
    done = if told.minute is some(minute) { "done date:270107120{minute}" } else { "" }
    error = if told.error is some(code) { "err:{code}" } else { "" }
    wire.worded_receipt("id:{id} {done} stat:{told.state.name} {error}")
  })
}

fn sessions_of(files: Files) -> List<List<u8>> {
  var encoded = List<List<u8>>(), id: u32 = 0
  for sends in files {
    encoded.push(sends.flat_map(send => {
      id += 1
      send.encode(id)
    }))
  }

  encoded
}

fn traffic_of(files: Files) -> Traffic { of_files(sessions_of(files)) }

data Attempt { at: Int, file: Int, send: Send }

fn are_alike(a: Send, b: Send) -> Bool {
  a.sender == b.sender and a.words == b.words and a.number is none and b.number is none
}

// The accepted send that a one-part attempt joins, or else the first of those that find none.
fn home_of(all: [Attempt], attempt: Attempt) -> Int {
  if attempt.send.reply is :accepted(_) { return attempt.at }
  if retry_of(all, attempt) is some(at) { return at }
  all.find_where(other => {
    are_alike(other.send, attempt.send)
      and other.send.reply is not :accepted(_)
      and retry_of(all, other) is none
  }) else panic("it's one of them itself")
}

fn retry_of(all: [Attempt], attempt: Attempt) -> Int? {
  taken =
    all.filter(other => are_alike(other.send, attempt.send) and other.send.reply is :accepted(_))
  taken.first_where(other => other.file == attempt.file and other.at > attempt.at)?.at
    else taken.first_where(other => other.file != attempt.file)?.at
}

fn texts_of(files: Files) -> List<List<Send>> {
  var all = List<Attempt>()
  for file, sends in files {
    for send in sends { all.push(Attempt { at: all.size, file, send }) }
  }

  groups = grouping.multipart_texts(traffic_of(files).submissions)
  texts = all.group_by(attempt => {
    if attempt.send.number is none { return home_of(all, attempt) }
    group = groups.first_where(each => each.attempts.has(Size(attempt.at))) else panic("it's lost")
    Int(group.attempts[0])
  })

  texts.values().map(text => text.map(attempt => attempt.send))
}

fn status_of_send(send: Send) -> Text {
  arrived = send.receipts().any(told => told.state == :delivrd)
  failed = send.receipts().any(told => told.state is :undeliv | :expired)
  if send.reply is :throttled { return "incomplete" }
  if send.reply is :unanswered or (arrived and failed) { return "unresolved" }
  if arrived {
    "delivered"
  } else if failed or send.reply is :rejected(_) {
    "failed"
  } else {
    "pending"
  }
}

fn first_of(order: Str, statuses: [Text]) -> Text {
  order.words().first_where(word => statuses.has(word)) else "incomplete"
}

fn status_of_segment(sends: [Send]) -> Text {
  first_of("delivered pending unresolved failed", sends.map(status_of_send))
}

fn done_of(segments: [List<Send>]) -> Text {
  var latest = 0
  for sends in segments {
    successes = sends.flat_map(send => send.receipts().filter(told => told.state == :delivrd))
    latest = max(latest, successes.filter_map(told => told.minute).min() else return "")
  }

  "2027-01-07 12:0{latest}"
}

fn reason_of(segments: [List<Send>]) -> Text {
  failed = segments.filter(sends => status_of_segment(sends) == "failed")[0]
  last = failed.filter(send => send.reply is not :throttled).reversed()[0]
  if last.reply is :rejected(digit) { return "rejected 0x0{digit + 1}" }
  told = last.receipts().filter(each => each.state is :undeliv | :expired)[0]
  told.state.name.upper_ascii() + if told.error is some(code) { " {code}" } else { "" }
}

data Row { sender: Sender, status: Text, accepted: Int, text: Text }

fn row_of(sends: [Send]) -> Row {
  numbers: List<Number?> = if sends[0].number is none { [none] } else { [1, 2] }
  segments = numbers.map(number => sends.filter(send => send.number == number))
  status: Text = if sends.all(send => send.reply is :throttled) {
    "unsent"
  } else if segments.any(own => own.any(send => send.words != own[0].words)) {
    "unresolved"
  } else {
    first_of(
      "failed unresolved incomplete pending delivered",
      segments.map(own => status_of_segment(own)),
    )
  }

  accepted = segments.count(own => own.any(send => send.reply is :accepted(_)))
  done = if status == "delivered" { done_of(segments) } else { "" }
  reason = if status == "failed" { reason_of(segments) } else { "" }
  text = "{sends[0].sender.address()},{wire.phone},glo,{status},{segments.size},{accepted},"
    + "{sends.size},{done},{reason}\n"
  Row { sender: sends[0].sender, status, accepted, text }
}

fn total_of(label: Str, rows: [Row]) -> Text {
  counts = "delivered pending incomplete unresolved failed unsent".words()
    .map(status => "{rows.count(row => row.status == status)}")
  "{label},{rows.size},{counts.join(",")},{rows.sum(row => row.accepted)}\n"
}

fn expect_as_modeled(files: Files) {
  rows = texts_of(files).map(sends => row_of(sends))
  bank = rows.filter(row => row.sender == :bank)
  shop = rows.filter(row => row.sender == :shop)
  found = statements.accounts(customers.parse(`{"acme": ["BANK"]}`), lines.of(traffic_of(files)))
  expect found.statement("acme").cut('\n').1 == bank.map(row => row.text).join("")
  expect found.totals().cut('\n').1
    == total_of("acme", bank) + if shop.is_empty() { "" } else { total_of("(SHOP)", shop) }
}

test "a statement and the totals agree with a plain model" (files: Files) {
  expect_as_modeled(files)
}

test "they agree with it when all the sends have one sender and wording" (files: Files) {
  expect_as_modeled(files.map(sends => sends.map(send => Send {
    ..send,
    sender: :bank,
    words: :hi,
  })))
}

test "each multipart message of the report is a line, with the same status" (files: Files) {
  seen = traffic_of(files)
  reported = outline.of(seen).rows.filter_map(row => {
    :message(text) = row else return none
    if text.segment_count == 1 { none } else { (text.group.attempts, text.status) }
  })

  stated = lines.of(seen).filter_map(line => {
    :sent(status) = line.fate else return none
    attempts = line.group.attempts.filter(at => seen.submissions[at].answer is not :throttled)
    if line.segment_count == 1 { none } else { (attempts, status) }
  })

  expect stated.sorted_by(each => each.0[0]) == reported
}

test "giving a session twice never raises the bill" (files: Files, which: Size, place: Size) {
  once = sessions_of(files)
  if once.is_empty() { return }
  var twice = copy once
  twice.insert(place % (once.size + 1), once[which % once.size])
  expect bill_of(twice) <= bill_of(once)
}

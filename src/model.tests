// Compares the whole report with what's known to have happened, on generated sessions.
import ./samples { Session, entries_of, of_sessions }
import ./wire

// These are few, so that they often collide. 0x10 and 16 are one identifier, and 10 is another.
table Id  | value: Int {
  ten     | 10
  sixteen | 16
  large   | 4_000_000_000
}

type Sequence = u32 where 1 <= it <= 2
type Reply = accept(Id) | throttle | reject

table State | code: u8 {
  delivrd   | 2
  undeliv   | 5
  enroute   | 1
}

table Reconnection | command: u32 {
  bind_receiver    | 0x01
  bind_transmitter | 0x02
  bind_transceiver | 0x09
  unbind_resp      | 0x8000_0006
}

// The other ways to send a text.
table Way      | command: u32 {
  submit_multi | 0x21
  data_sm      | 0x0103
}

// A receipt may come in a data_sm, and our reply to that may repeat its identifier. One that's
// unmarked has only its parameters to show what it is.
type Wrapping = deliver_sm | data_sm | unmarked

// Texts go to one of two phones, and a receipt names either of them, or none.
type Phone = first | second

fn address(phone: Phone?, prefix: Str) -> Text {
  if phone is some(given) { "{prefix}803000000{Int(given)}" } else { "" }
}

type Step =
  | submit(Sequence, Phone)
  | exchange(Sequence, Phone, Reply)  // A submission and its reply at once.
  | reply(Sequence, Reply)
  | nack(Sequence, throttles: Bool)
  | nacked_exchange(Sequence, Phone, throttles: Bool, Reply)  // A nack comes between the two.
  | other_text(Way, Id, is_captured: Bool)  // If it isn't captured, just its reply is.
  | receipt(Id, State, Wrapping, Phone?)
  | typed(Id, State)  // Somebody types a receipt's text on a phone.
  | reconnect(Reconnection)

// mtn's replies are hexadecimal and its receipts decimal, and glo's are the other way around.
data File { is_mtn: Bool, steps: List<Step> }

fn spell(id: Id, in_hex: Bool) -> Text {
  if in_hex { id.value.hex(1) } else { id.value.zero_pad(10) }
}

fn File.plain_steps(self) -> List<Step> {
  @steps.flat_map(step => {
    steps: List<Step> = match step {
      :exchange(n, to, reply) => [:submit(n, to), :reply(n, reply)]
      :nacked_exchange(n, to, throttles, reply) => [
        :submit(n, to),
        :nack(n, throttles),
        :reply(n, reply),
      ]
      else => [step]
    }

    steps
  })
}

fn File.encode(self) -> List<u8> {
  @plain_steps().flat_map(step => match step {
    :exchange(_, _, _) | :nacked_exchange(_, _, _, _) => panic("this isn't a plain step")
    :submit(sequence, to) => wire.submit(sequence, to: address(to, "234"))
    :reply(sequence, :accept(id)) => wire.accept(sequence, spell(id, @is_mtn))
    :reply(sequence, :throttle) => wire.throttle(sequence)
    :reply(sequence, :reject) => wire.reject(sequence)
    :nack(sequence, throttles) => wire.nack(sequence, if throttles { 0x58 } else { 2 })
    :other_text(way, id, is_captured) => {
      text = wire.pdu(way.command, 1, wire.data_message("BANK", wire.phone, 0, []))
      reply = wire.pdu(0x8000_0000 + way.command, 1, concat([spell(id, @is_mtn), [0]]))
      if is_captured { text + reply } else { reply }
    }
    :receipt(id, state, :deliver_sm, named) =>
      wire.receipt(spell(id, not @is_mtn), state.name.upper_ascii(), address(named, "0"))
    :receipt(id, state, :data_sm, named) => wire.data_receipt(
      1,
      spell(id, not @is_mtn),
      state.name.upper_ascii(),
      address(named, "+234"),
    ) + wire.pdu(0x8000_0103, 1, concat([spell(id, @is_mtn), [0]]))
    :receipt(id, state, :unmarked, named) => wire.deliver(
      1,
      "",
      wire.receipted_id(spell(id, @is_mtn)) + wire.message_state(state.code),
      source: address(named, ""),
    ) + wire.pdu(0x8000_0005, 1)
    :typed(id, state) => wire.deliver(1, wire.receipt_text(spell(id, not @is_mtn), state.name))
      + wire.pdu(0x8000_0005, 1)
    :reconnect(how) => wire.pdu(how.command, 1)
  })
}

// A submission and the replies that may be its own. `is_seen` is false if only a reply shows it.
data Sent {
  is_mtn: Bool,
  is_seen: Bool,
  file: Int = 0,
  step: Int = 0,
  sequence: Int = 0,
  to: Phone? = none,
  is_contested: Bool = false,
  is_only_nacked: Bool = false,
  replies: List<Reply> = [],
}

// Pairs the replies for one sequence number in one file.
fn pair(file: File, file_number: Int, number: Int) -> List<Sent> {
  var sent = List<Sent>(), open = List<Int>(), due = 0
  for step_number, step in file.plain_steps() {
    if step is :reconnect(_) {
      open = []
      due = 0
    } else if step is :submit(n, to) and n == number {
      if due == 0 { open = [] }
      open.push(sent.size)
      sent.push(Sent {
        is_mtn: file.is_mtn,
        is_seen: true,
        file: file_number,
        step: step_number,
        sequence: number,
        to,
      })

      due += 1
      for at in open { sent[at].is_contested = open.size > 1 }
    } else if step is :nack(n, throttles) and n == number and due > 0 {
      for at in open {
        sent[at].replies.push(if throttles { :throttle } else { :reject })
        sent[at].is_only_nacked = not sent[at].is_contested
      }

      due -= 1
    } else if step is :reply(n, reply) and n == number {
      if due > 0 {
        for at in open { sent[at].replies.push(reply) }
        due -= 1
      } else if open is [at] and sent[at].is_only_nacked {
        sent[at].replies = [reply]
        sent[at].is_only_nacked = false
      } else if not (open.last() is some(at) and sent[at].replies.has(reply)) {
        sent.push(Sent { is_mtn: file.is_mtn, is_seen: false, replies: [reply] })
      }
    }
  }

  sent
}

fn other_texts(file: File) -> List<Sent> {
  file.steps.filter_map(step => {
    :other_text(_, id, _) = step else return none
    Sent { is_mtn: file.is_mtn, is_seen: false, replies: [:accept(id)] }
  })
}

fn Sent.is_taken(self) -> Bool { @is_seen and not @is_contested and @replies is [:accept(_)] }

fn Sent.repeats(self, first: Sent) -> Bool {
  @is_taken()
    and first.is_taken()
    and (@is_mtn, @sequence, @to, @replies)
      == (first.is_mtn, first.sequence, first.to, first.replies)
}

// A word for each message, throttled attempt, unmatched receipt and problem.
fn expected(files: [File]) -> List<Text> {
  var sent = List<Sent>()
  for at, file in files {
    sent.append(pair(file, at, 1) + pair(file, at, 2) + other_texts(file))
  }

  var words = List<Text>(), states = List.filled(sent.size, List<State>())
  var is_disputed = List.filled(sent.size, false)
  for file_number, file in files {
    for step_number, step in file.plain_steps() {
      if step is :other_text(way, _, true) { words.push("a text in a {way.name} isn't followed") }
      if step is :typed(_, _) {
        words.push("this deliver_sm reads like a receipt, but isn't marked as one")
      }

      :receipt(id, state, _, named) = step else continue
      var fits = List<Int>()
      for at, each in sent {
        if each.is_mtn == file.is_mtn and each.replies.has(:accept(id)) { fits.push(at) }
      }

      match fits {
        [] => words.push("no_submission")
        [at] if not sent[at].is_seen => words.push("submission_not_read")
        [at] if sent[at].file == file_number and sent[at].step > step_number =>
          words.push("too_early")
        [at] if named is not none and named != sent[at].to => words.push("other_phone")
        [at] => states[at].push(state)
        else => {
          words.push("ambiguous")
          for at in fits { is_disputed[at] = true }
        }
      }
    }
  }

  for at, each in sent {
    if sent[..at].any(first => each.repeats(first)) {
      words.push("copy")
    } else if each.is_seen {
      words.push("{status_of(each, states[at], is_disputed[at])} {states[at].size}")
    }
  }

  words.sorted()
}

fn status_of(sent: Sent, states: [State], is_disputed: Bool) -> Text {
  if sent.is_contested or sent.replies.is_empty() or is_disputed { return "unresolved" }
  if sent.replies == [:throttle] { return "throttled" }
  if states.has(:delivrd) {
    return if states.has(:undeliv) { "unresolved" } else { "delivered" }
  }

  if states.has(:undeliv) or sent.replies == [:reject] { "failed" } else { "pending" }
}

const profiles_json =
  `{"mtn": {"reply": "hex", "receipt": "decimal"}, "glo": {"reply": "decimal", "receipt": "hex"}}`

fn File.session(self) -> Session {
  Session { carrier: if @is_mtn { "mtn" } else { "glo" }, bytes: @encode() }
}

fn actual(files: [File]) -> List<Text> {
  var words = List<Text>()
  for entry in entries_of(of_sessions(files.map(file => file.session()), profiles_json)) {
    match entry {
      :message(it) => words.push("{it.status.name} {it.submissions.sum(one => one.receipts.size)}")
      :throttled(_) => words.push("throttled 0")
      :unmatched_receipt(it) => words.push(it.reason.name)
      :unmatched_reply(_) => {}
      :problem(it) if it.message.contains("looks like a copy") => words.push("copy")
      :problem(it) => words.push(it.message)
    }
  }

  words.sorted()
}

test "the report agrees with a plain model, in either order of the files" (files: List<File>) {
  expect actual(files) == expected(files)
  expect actual(files.reversed()) == expected(files)
}

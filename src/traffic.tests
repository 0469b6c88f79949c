import ./samples { of_files, of_pdus }
import ./wire { accept, bind, pdu, receipt, reject, submit, throttle }

fn Traffic.answers(self) -> List<Answer> {
  @submissions.filter(each => each.content is not none).map(each => each.answer)
}

test "each kind of reply reaches its submission" {
  seen = of_pdus([
    bind(),
    submit(2),
    submit(3),
    submit(4),
    submit(5),
    wire.enquire_link(6),
    reject(4),
    accept(2, "77"),
    throttle(3),
    receipt("77"),
  ])
  expect seen.answers() == [:accepted("77"), :throttled, :rejected(0x0b), :unanswered]
  expect seen.receipts.size == 1 and seen.problems == [] and seen.stray_replies == []
}

test "a reply never answers a submission on another connection" {
  seen = each(
    of_files([submit(2), accept(2, "77")]),
    of_pdus([submit(2), bind(1), accept(2, "77")]),
    of_pdus([submit(2), bind(2), accept(2, "77")]),
    of_pdus([submit(2), bind(9), accept(2, "77")]),
    of_pdus([submit(2), pdu(6, 3), pdu(0x8000_0006, 3), accept(2, "77")]),
  )
  expect seen.answers() == [:unanswered]
  expect seen.stray_replies.map(reply => reply.answer) == [:accepted("77")]
}

test "a number that was never answered is free again after a reconnection" {
  reconnection = each(bind(1), bind(2), bind(9), pdu(0x8000_0006, 3))
  expect of_pdus([submit(2), reconnection, submit(2), accept(2, "77")]).answers()
    == [:unanswered, :accepted("77")]
}

test "SMPP's other commands neither end a connection nor answer a submission" {
  request = each(0x03, 0x06, 0x07, 0x08, 0x0b, 0x15, 0x0102, 0x0001_0200, 0x0001_02ff)
  reply = each(0x01, 0x02, 0x03, 0x05, 0x07, 0x08, 0x09, 0x15, 0x21, 0x0103, 0x0001_0200)
  others = pdu(u32(request), 2) + pdu(u32(0x8000_0000 + reply), 2)
  seen = of_pdus([submit(2), others, accept(2, "77")])
  expect seen.answers() == [:accepted("77")] and seen.problems == [] and seen.stray_replies == []
}

test "a stray reply holds its identifier, unless it's a repeat" {
  expect of_pdus([submit(2), accept(2, "77"), accept(9, "77")]).submissions.size == 2
  expect of_pdus([submit(2), accept(2, "77"), accept(2, "77")]).submissions.size == 1
}

test "a generic_nack refuses a submission, unless it could be ours" {
  nack = pdu(0x8000_0000, 1, status: 0x58)
  delivery = pdu(5, 1, wire.short_message("234", "BANK", 0, "STOP"))
  expect of_pdus([submit(1), nack]).answers() == [:throttled]
  expect of_pdus([submit(1), receipt("5"), nack]).answers() == [:throttled]
  expect of_pdus([submit(1), delivery, nack, accept(1, "77")]).answers() == [:accepted("77")]
}

test "a receipt takes one generic_nack, until we've replied to it" {
  nack = pdu(0x8000_0000, 1, status: 0x58)
  (request, reply) = each(
    (pdu(5, 1, wire.short_message("234", "BANK", 4, "id:5")), pdu(0x8000_0005, 1)),
    (pdu(0x0103, 1, wire.data_message("234", "BANK", 4, [])), pdu(0x8000_0103, 1)),
  )
  expect of_pdus([submit(1), request, nack]).answers() == [:unanswered]
  expect of_pdus([submit(1), request, nack, nack]).answers() == [:throttled]
  expect of_pdus([submit(1), request, reply, nack]).answers() == [:throttled]
  expect of_pdus([request, bind(), submit(1), nack]).answers() == [:throttled]
}

test "our generic_nack to an alert_notification doesn't reject a text" {
  alert = pdu(0x0102, 5, concat([[1, 1], "234", [0, 1, 1], "BANK", [0]]))
  seen = of_pdus([submit(5), alert, pdu(0x8000_0000, 5, status: 3), accept(5, "77")])
  expect seen.answers() == [:accepted("77")] and seen.stray_replies == []
}

test "only the first submit_sm_resp overrules a nack, and other replies are listed" {
  seen = of_pdus([submit(1), wire.nack(1, 2), wire.nack(1, 3), accept(1, "77"), accept(1, "78")])
  expect seen.answers() == [:accepted("77")]
  expect seen.stray_replies.map(reply => reply.answer) == [:rejected(3), :accepted("78")]
}

test "a reply on another connection doesn't overrule a nack" {
  refused = submit(1) + wire.nack(1, 2)
  seen = each(of_files([refused, accept(1, "77")]), of_pdus([refused, bind(), accept(1, "77")]))
  expect seen.answers() == [:rejected(2)] and seen.stray_replies.size == 1
}

test "submissions that share a number stay contested after a nack" {
  (nack, reply) = (wire.nack(1, 2), accept(1, "77"))
  seen =
    of_pdus([submit(1), submit(1), each(nack + reply, reply + nack, nack + nack), accept(1, "78")])
  expect seen.answers() == [:contested, :contested] and seen.stray_replies.size == 1
}

test "spaces around a reply's identifier are dropped, and addresses are kept as they are" {
  seen = of_pdus([wire.segment(2, 1, 2, to: "+234", sender: "Bank"), accept(2, " 77 ")])
  expect seen.answers() == [:accepted("77")] and seen.problems == []
  expect seen.submissions.map(each => (each.content?.sender, each.content?.recipient))
    == [("Bank", "+234")]
}

test "a receipt may come in a data_sm" {
  body = wire.data_message("234", "BANK", 4, wire.parameter(0x001e, "77"))
  expect of_pdus([pdu(0x0103, 1, body)]).receipts.map(each => each.id) == ["77"]
}

type Value = absent | empty | blank | given

test "a deliver_sm is a receipt by its esm_class, or by values for both parameters" {
  (kind, id, state) = (each(0..16), each(Value.all), each(Value.absent, :empty, :given))
  id_parameter: List<u8> = match id {
    :absent => []
    :empty => wire.parameter(0x001e, [])
    :blank => wire.receipted_id(" ")
    :given => wire.receipted_id("77")
  }

  state_parameter: List<u8> = match state {
    :absent => []
    :empty | :blank => wire.parameter(0x0427, [])
    :given => wire.message_state(0)
  }

  parameters = id_parameter + state_parameter
  is_marked = kind == 1 or kind == 8
  is_receipt = is_marked or (id is :given and state is :given)
  seen = of_pdus([wire.deliver(1, "id:77 stat:DELIVRD", parameters, u8(kind * 4))])
  expect (seen.receipts.size, seen.problems.size) == if is_receipt { (1, 0) } else { (0, 1) }

  // A data_sm has to be marked.
  other = of_pdus([pdu(0x0103, 1, wire.data_message("234", "BANK", u8(kind * 4), parameters))])
  expect (other.receipts.size, other.problems.size) == if is_marked { (1, 0) } else { (0, 1) }
}

// The pieces of a text from a phone, which may spell out a receipt's parameters, or a whole PDU.
type Keystrokes =
  | id(in_capitals: Bool)
  | stat(in_capitals: Bool)
  | space
  | parameters
  | whole_pdu
  | byte(u8)

const longest_payload = 65_535  // A parameter's length has 16 bits.

fn type_out(pieces: [Keystrokes]) -> List<u8> {
  pieces.flat_map(piece => match piece {
    :id(in_capitals) => concat([if in_capitals { "ID:77" } else { "id:77" }])
    :stat(in_capitals) => concat([if in_capitals { "Stat:UNDELIV" } else { "stat:DELIVRD" }])
    :space => concat([" "])
    :parameters => wire.receipted_id("77") + wire.message_state(2)
    :whole_pdu => receipt("77")
    :byte(byte) => concat([[byte]])
  })
}

test "whatever is typed on a phone, it's a problem at most" (
  pieces: List<Keystrokes>,
  is_payload: Bool,
) {
  typed = type_out(pieces)
  text = typed.first_items(longest_payload)
  delivery = if is_payload or text.size > 254 {
    wire.deliver(2, "", wire.parameter(0x0424, text))
  } else {
    wire.deliver(2, text)
  }

  sent = submit(2) + accept(2, "77")
  seen = of_pdus([sent, delivery])
  expect seen.submissions == of_pdus([sent]).submissions and seen.receipts == []

  lower = text.lower_ascii()
  expect seen.problems.size == Int(lower.starts_with("id:") and lower.contains("stat:"))
}

test "the longest text from a phone is read to its end" {
  text = "id:77".pad_end(longest_payload - 5) + "stat:"
  seen = of_pdus([wire.deliver(2, "", wire.parameter(0x0424, text))])
  expect seen.receipts == [] and seen.problems.size == 1
}

test "a PDU that can't be followed is noted, and reading goes on" {
  odd = each(
    pdu(4, 9, "short"),
    wire.segment(9, 3, 2),
    pdu(5, 9, "short"),
    pdu(0x21, 9),
    pdu(0x99, 9),
    pdu(0x0103, 9, wire.data_message("BANK", "234", 0, [])),
    accept(9, "7f"),
  )
  seen = of_pdus([submit(2), odd, accept(2, "77")])
  expect seen.problems.map(problem => problem.place.offset) == [submit(2).size]
  expect seen.answers() == [:accepted("77")]
}

test "what comes before a cut is kept" {
  seen = of_pdus([submit(2), accept(2, "77"), submit(3)[..20]])
  expect seen.answers() == [:accepted("77")]
  expect seen.problems.map(problem => problem.message) == ["the file ends inside this PDU"]
}

// What a carrier may send us, under numbers of its own. The last three have no reply but a nack.
table Request   | command: u32 | has_reply: Bool {
  deliver_sm    | 0x05         | true
  data_sm       | 0x0103       | true
  enquire_link  | 0x15         | true
  vendor        | 0x0001_0200  | true
  alert         | 0x0102       | false
  unknown       | 0x0111       | false
  unknown_reply | 0x8000_0111  | false
}

type Number = u32 where 1 <= it <= 2
type Body = a_receipt | from_a_phone | damaged
type Step = ask(Request, Number, Body) | reply(Size) | nack(Size)

// Returns the steps' PDUs. `open` has the carrier's requests that we haven't answered.
fn exchange(steps: [Step], edit open: List<(Request, Number)>) -> List<u8> {
  var bytes = List<u8>()
  for step in steps {
    match step {
      :ask(request, number, body) => {
        esm_class: u8 = if body is :a_receipt { 4 } else { 0 }
        whole = if request is :data_sm {
          wire.data_message("234", "BANK", esm_class, [])
        } else {
          wire.short_message("234", "BANK", esm_class, "")
        }

        bytes.append(
          pdu(request.command, number, if body is :damaged { whole[..3] } else { whole })
        )
        open.push((request, number))
      }
      :reply(which) | :nack(which) => if not open.is_empty() {
        (request, number) = open.remove(which % open.size)
        bytes.append(
          if step is :reply(_) and request.has_reply {
            pdu(0x8000_0000 + request.command, number)
          } else {
            pdu(0x8000_0000, number, status: 3)
          }
        )
      }
    }
  }

  bytes
}

test "a submission takes the carrier's answer, and never one of ours" (
  earlier: List<Step>,
  meanwhile: List<Step>,
) {
  var open = List<(Request, Number)>()
  waiting = exchange(earlier, edit open) + submit(1) + exchange(meanwhile, edit open)
  expect of_pdus([waiting]).answers() == [:unanswered]
  expect of_pdus([waiting, accept(1, "77")]).answers() == [:accepted("77")]

  could_be_ours = open.any(((_, number)) => number == 1)
  expect of_pdus([waiting, pdu(0x8000_0000, 1, status: 0x58)]).answers()
    == [if could_be_ours { :unanswered } else { :throttled }]
}

test "a submission's first submit_sm_resp is its answer, whatever nacks come around it" (
  earlier: List<Step>,
  between_nacks: List<List<Step>>,
  throttles: Bool,
) {
  var open = List<(Request, Number)>()
  nack = wire.nack(1, if throttles { 0x58 } else { 2 })
  var waiting = exchange(earlier, edit open) + submit(1)
  for steps in between_nacks { waiting.append(nack + exchange(steps, edit open)) }

  (reply, answer): (List<u8>, Answer) = each(
    (accept(1, "77"), Answer.accepted("77")),
    (throttle(1), Answer.throttled),
    (reject(1), Answer.rejected(0x0b)),
  )
  expect of_pdus([waiting, reply, nack, accept(1, "78")]).answers() == [answer]
}

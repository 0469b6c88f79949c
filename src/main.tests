// These tests run the real main on a simulated machine.
import server/scenarios { CommandResult, read_file, run_command, start_command, write_file }
import ./plans
import ./wire {
  accept, bind, deliver, message_state, nack, receipt, receipted_id, reject, segment, submit,
  throttle, worded_receipt,
}

const profiles_json = `
  {
    "mtn": {"reply": "hex", "receipt": "decimal"},
    "glo": {"reply": "decimal", "receipt": "decimal"}
  }
  `

const customers_json = `{"shop": ["SHOP"], "acme": ["BANK", "ACME"], "idle-1": []}`

fn with_tool(scene: fn()) {
  scenarios.run(main, autostart: false, files: [("p.json", profiles_json)], () => {
    write_file("c.json", customers_json)
    write_file("sent", concat([bind(), submit(2), accept(2, "10")]))
    write_file("received", bind() + receipt("16"))
    scene()
  })
}

test "a text is followed from one connection to another" with scenarios {
  message = `{"kind":"message","status":"delivered","carrier":"mtn","sender":"BANK",`
    + `"recipient":"2348031234567","segment_count":1,"missing_segments":[],"tangled":false,`
    + `"submissions":[{"segment":1,"outcome":"delivered","at":{"file":"sent","offset":34},`
    + `"sequence":2,"id":"10","receipts":[{"at":{"file":"received","offset":34},`
    + `"id":"16","state":"DELIVRD","error":"000"}]}]}`
  with_tool(() => {
    expect run_command("--json -p p.json -c mtn received sent")
      == CommandResult { stdout: "{message}\n" }
  })
}

test "the listing has a section for each kind of entry" with scenarios {
  session = concat([
    bind(),
    segment(2, 1, 2) + accept(2, "A1") + segment(3, 2, 2) + throttle(3),
    segment(4, 2, 2)
      + accept(4, "A2")
      + receipt("161")
      + receipt("162")
      + receipt("162", "ENROUTE"),
    segment(5, 1, 2, reference: 10) + reject(5) + submit(6) + throttle(6),
    submit(7, "a") + accept(7, "B1") + submit(8, "b") + accept(8, "B1") + receipt("177"),
    receipt("999", "EXPIRED") + reject(20) + wire.pdu(0x99, 21),
  ])
  expected = """
    Messages
      delivered   mtn  BANK -> 2348031234567
        1/2 delivered  day@34 seq 2 id A1
            receipt day@328 id 161 stat DELIVRD err 000
        2/2 delivered  day@229 seq 4 id A2
            receipt day@514 id 162 stat DELIVRD err 000
            receipt day@700 id 162 stat ENROUTE err 000
      failed      mtn  BANK -> 2348031234567
        1/2 rejected  day@886 seq 5 status 0x0b
        2/2 missing
      unresolved  mtn  BANK -> 2348031234567
        1/1 ambiguous  day@1072 seq 7 id B1
      unresolved  mtn  BANK -> 2348031234567
        1/1 ambiguous  day@1161 seq 8 id B1

    Throttled attempts
      mtn  BANK -> 2348031234567  2/2  day@133 seq 3  resubmitted
      mtn  BANK -> 2348031234567  1/1  day@982 seq 6  not resubmitted

    Unmatched receipts
      mtn  day@1250 id 177 stat DELIVRD err 000  unresolved, since it fits both day@1072 and day@1161
      mtn  day@1436 id 999 stat EXPIRED err 000  fits no submission

    Unmatched replies
      mtn  day@1622 seq 20 status 0x0b

    Problems
      day@1638  0x00000099 isn't an SMPP 3.4 command

    4 messages: 1 delivered, 0 pending, 0 incomplete, 2 unresolved, 1 failed
    """
  with_tool(() => {
    write_file("day", session)
    expect run_command("-p p.json -c mtn day").stdout == "{expected}\n"
  })
}

test "the listing explains a tangled text, and each receipt that it can't use" with scenarios {
  session = concat([
    segment(1, 1, 2, "A") + segment(2, 1, 2, "B"),
    accept(9, "7") + receipt("7") + receipt("7f"),
  ])
  expected = """
    Messages
      unresolved  glo  BANK -> 2348031234567
        these are segments of several texts that share a reference
        1/2 unanswered  day@0 seq 1
        1/2 unanswered  day@76 seq 2
        2/2 missing

    Unmatched receipts
      glo  day@170 id 7 stat DELIVRD err 000  its submission wasn't read, see day@152
      glo  day@354 id 7f stat DELIVRD err 000  has no identifier in the profile's notation

    Unmatched replies
      glo  day@152 seq 9 id 7

    1 message: 0 delivered, 0 pending, 0 incomplete, 1 unresolved, 0 failed
    """
  with_tool(() => {
    write_file("day", session)
    expect run_command("-p p.json -c glo day") == CommandResult { stdout: "{expected}\n" }
  })
}

test "the listing explains a receipt that's older than the text with its identifier"
    with scenarios {
  with_tool(() => {
    write_file("day", receipt("7") + submit(1) + accept(1, "7"))
    expect run_command("-p p.json -c glo day").stdout.contains(
      "day@0 id 7 stat DELIVRD err 000  came before day@184 was sent, so it's for an older text\n"
    )
  })
}

// Runs the tool on one carrier's sessions, which it names a, b, c and so on.
fn run_on(sessions: [List<u8>], options: Str = "", carrier: Str = "mtn") -> CommandResult {
  names = List.filled_by(sessions.size, at => "{Char(u8('a' + at))}")
  for at, session in sessions { write_file(names[at], session) }
  run_command("{options} -p p.json -c {carrier} {names.join(" ")}")
}

test "another phone's receipt neither delivers a text nor fails it" with scenarios {
  sent =
    concat([submit(1, to: phone(1)) + accept(1, "1A"), submit(2, to: phone(2)) + accept(2, "1B")])
  received = concat([
    receipt("26", source: phone(7)),
    receipt("27", "UNDELIV", source: "BANK", destination: "+2348030000008"),
    receipt("27", source: phone(2)),
  ])
  expected = """
    Messages
      pending     mtn  BANK -> 2348030000001
        1/1 pending  a@0 seq 1 id 1A
      delivered   mtn  BANK -> 2348030000002
        1/1 delivered  a@93 seq 2 id 1B
            receipt b@371 id 27 stat DELIVRD err 000

    Unmatched receipts
      mtn  b@0 id 26 stat DELIVRD err 000  names another phone, so it isn't for a@0
      mtn  b@185 id 27 stat UNDELIV err 000  names another phone, so it isn't for a@93

    2 messages: 1 delivered, 1 pending, 0 incomplete, 0 unresolved, 0 failed
    """
  with_tool(() => {
    expect run_on([sent, received]) == CommandResult { stdout: "{expected}\n" }
  })
}

test "another phone's receipt doesn't complete a multipart text" with scenarios {
  session = concat([
    segment(1, 1, 2) + accept(1, "1A") + segment(2, 2, 2) + accept(2, "1B"),
    receipt("26") + receipt("27", source: "08030000007"),
  ])
  unmatched = `{"kind":"unmatched_receipt","reason":"other_phone","carrier":"mtn",`
    + `"receipt":{"at":{"file":"a","offset":383},"id":"27","state":"DELIVRD","error":"000"},`
    + `"fits":[{"file":"a","offset":99}]}`
  with_tool(() => {
    report = run_on([session], "--json").stdout
    expect report.starts_with(`{"kind":"message","status":"pending",`)
    expect report.lines()[1..] == [unmatched]
  })
}

test "respelled, swapped, blank and masked addresses still match" with scenarios {
  (sender, to, source, destination) = each(
    ("BANK", "2348030000001", "08030000001", "BANK"),
    ("BANK", "2348030000002", "BANK", "+2348030000002"),
    ("BANK", "2348030000003", "", ""),
    ("BANK", "2348030000004", "234803XXXX004", "BANK"),
    ("2349090000000", "2348030000005", "", "09090000000"),
    ("BANK", "32811", "2348030000006", "BANK"),
  )
  with_tool(() => {
    sent = submit(1, to: to, sender: sender) + accept(1, "1A")
    expect run_on([sent, receipt("26", source: source, destination: destination)]).stdout
      .ends_with("1 message: 1 delivered, 0 pending, 0 incomplete, 0 unresolved, 0 failed\n")
  })
}

test "a receipt's other reasons come before the phone that it names" with scenarios {
  session = concat([
    receipt("27", source: phone(7)),
    submit(1, to: phone(1)) + accept(1, "1A"),
    submit(2, to: phone(2)) + accept(2, "1A"),
    submit(3, to: phone(3)) + accept(3, "1B"),
    receipt("26", source: phone(1)),
  ])
  expected = """
    Messages
      unresolved  mtn  BANK -> 2348030000001
        1/1 ambiguous  a@185 seq 1 id 1A
      unresolved  mtn  BANK -> 2348030000002
        1/1 ambiguous  a@278 seq 2 id 1A
      pending     mtn  BANK -> 2348030000003
        1/1 pending  a@371 seq 3 id 1B

    Unmatched receipts
      mtn  a@0 id 27 stat DELIVRD err 000  came before a@371 was sent, so it's for an older text
      mtn  a@464 id 26 stat DELIVRD err 000  unresolved, since it fits both a@185 and a@278

    3 messages: 0 delivered, 1 pending, 0 incomplete, 2 unresolved, 0 failed
    """
  with_tool(() => {
    expect run_on([session]) == CommandResult { stdout: "{expected}\n" }
  })
}

test "a deliver_sm with both parameters is a receipt, whatever its esm_class" with scenarios {
  sent = submit(1) + accept(1, "1A") + submit(2) + accept(2, "1B")
  received = concat([
    deliver(1, "id:26 stat:DELIVRD", receipted_id("1A") + message_state(2)),
    deliver(2, "STOP"),
    deliver(3, "", receipted_id("1B") + message_state(5), esm_class: 8),
    deliver(4, "", receipted_id("1A") + message_state(1)),
  ])
  expected = """
    Messages
      delivered   mtn  BANK -> 2348031234567
        1/1 delivered  a@0 seq 1 id 1A
            receipt b@0 id 26 stat DELIVRD
            receipt b@253 id 1A stat ENROUTE
      failed      mtn  BANK -> 2348031234567
        1/1 failed  a@93 seq 2 id 1B
            receipt b@172 id 1B stat UNDELIV

    2 messages: 1 delivered, 0 pending, 0 incomplete, 0 unresolved, 1 failed
    """
  with_tool(() => {
    expect run_on([sent, received]) == CommandResult { stdout: "{expected}\n" }
  })
}

test "a text that only reads like a receipt is a problem, and isn't credited" with scenarios {
  session = concat([
    submit(1) + accept(1, "1A"),
    deliver(1, "id:26 stat:DELIVRD"),
    deliver(2, "my id:26 stat:DELIVRD"),
    deliver(3, "id:26 stat:DELIVRD", receipted_id("1A")),
  ])
  expected = """
    Messages
      pending     mtn  BANK -> 2348031234567
        1/1 pending  a@0 seq 1 id 1A

    Problems
      a@93  this deliver_sm reads like a receipt, but isn't marked as one
      a@270  this deliver_sm reads like a receipt, but isn't marked as one

    1 message: 0 delivered, 1 pending, 0 incomplete, 0 unresolved, 0 failed
    """
  with_tool(() => {
    expect run_on([session]) == CommandResult {
      exit_code: 1,
      stdout: "{expected}\n",
      stderr: "receipt-matcher: the sessions have 2 problems, listed in the report\n",
    }
  })
}

test "the carrier's refusal of our own reply doesn't fail a text that it accepts" with scenarios {
  padding = wire.parameter(0x1400, "...")
  session = concat([
    deliver(5, "STOP") + wire.pdu(0x8000_0005, 5, [0]),
    submit(5) + wire.pdu(0x8000_0000, 5, padding, status: 2),
    wire.pdu(0x8000_0004, 5, concat(["1A", [0], padding])) + receipt("26"),
  ])
  expected = """
    Messages
      delivered   mtn  BANK -> 2348031234567
        1/1 delivered  a@90 seq 5 id 1A
            receipt a@213 id 26 stat DELIVRD err 000

    1 message: 1 delivered, 0 pending, 0 incomplete, 0 unresolved, 0 failed
    """
  with_tool(() => {
    expect run_on([session]) == CommandResult { stdout: "{expected}\n" }
  })
}

test "a generic_nack stands only if its number is used again before a reply" with scenarios {
  session = concat([
    submit(5, to: phone(1)) + nack(5, 2),
    submit(5, to: phone(2)) + accept(5, "1A"),
    submit(6, to: phone(3)) + nack(6, 0x58) + accept(6, "1B"),
    receipt("26", source: phone(2)),
  ])
  expected = """
    Messages
      failed      mtn  BANK -> 2348030000001
        1/1 rejected  a@0 seq 5 status 0x02
      delivered   mtn  BANK -> 2348030000002
        1/1 delivered  a@90 seq 5 id 1A
            receipt a@292 id 26 stat DELIVRD err 000
      pending     mtn  BANK -> 2348030000003
        1/1 pending  a@183 seq 6 id 1B

    3 messages: 1 delivered, 1 pending, 0 incomplete, 0 unresolved, 1 failed
    """
  with_tool(() => {
    expect run_on([session]) == CommandResult { stdout: "{expected}\n" }
  })
}

test "each of the other kinds of entry is a line of JSON" with scenarios {
  session = concat([segment(1, 2, 3), throttle(1), receipt("7"), reject(9), wire.pdu(0x99, 1)])
  expected = [
    `{"kind":"throttled","carrier":"glo","sender":"BANK","recipient":"2348031234567",`
      + `"segment":2,"segment_count":3,"at":{"file":"day","offset":0},"sequence":1,`
      + `"resubmitted":false}`,
    `{"kind":"unmatched_receipt","reason":"no_submission","carrier":"glo",`
      + `"receipt":{"at":{"file":"day","offset":96},"id":"7","state":"DELIVRD","error":"000"},`
      + `"fits":[]}`,
    `{"kind":"unmatched_reply","carrier":"glo","at":{"file":"day","offset":280},"sequence":9,`
      + `"command_status":11}`,
    `{"kind":"problem","at":{"file":"day","offset":296},`
      + `"message":"0x00000099 isn't an SMPP 3.4 command"}`,
  ]
  with_tool(() => {
    write_file("empty", "")
    write_file("day", session)
    run = run_command("--json -p p.json -c mtn empty -c glo day")
    expect run.exit_code == 1 and run.stdout == "{expected.join("\n")}\n"
  })
}

test "an address can't forge a line of the listing" with scenarios {
  with_tool(() => {
    write_file("odd", submit(1, to: "1\n  delivered\u{1b}[2J"))
    expect run_command("-p p.json -c mtn odd").stdout.contains("1\u{fffd}  delivered\u{fffd}[2J\n")
  })
}

test "a receipt never finds another carrier's text" with scenarios {
  with_tool(() => {
    report = run_command("--json -p p.json -c mtn sent -c glo received").stdout
    expect report.contains(`"status":"pending"`) and report.contains(`"reason":"no_submission"`)
  })
}

test "halves of a text on two carriers don't make a delivered one" with scenarios {
  with_tool(() => {
    write_file("first", segment(1, 1, 2) + accept(1, "1") + receipt("1"))
    write_file("second", segment(2, 2, 2) + accept(2, "2") + receipt("2"))
    expect run_command("-p p.json -c mtn first second").stdout
      .ends_with("1 message: 1 delivered, 0 pending, 0 incomplete, 0 unresolved, 0 failed\n")
    expect run_command("-p p.json -c mtn first -c glo second").stdout
      .ends_with("2 messages: 0 delivered, 0 pending, 2 incomplete, 0 unresolved, 0 failed\n")
  })
}

test "damage is reported with what could be read, and exits with 1" with scenarios {
  with_tool(() => {
    write_file("cut", receipt("16") + submit(3)[..30])
    run = run_command("-p p.json -c mtn sent cut")
    expect run.exit_code == 1
    expect run.stderr == "receipt-matcher: the sessions have 1 problem, listed in the report\n"
    expect run.stdout.contains("delivered") and run.stdout.contains("the file ends inside this PDU")
  })
}

fn refused(message: Str) -> CommandResult {
  CommandResult { exit_code: 2, stderr: "receipt-matcher: {message}\n" }
}

test "a mistake in the command line prints no report, and exits with 2" with scenarios {
  with_tool(() => {
    write_file("bad.json", `{"mtn": {"reply": "hex", "receipt": "text"}}`)
    expect run_command("-p p.json -c mtn x") == refused(`"x": no such file or folder`)
    expect run_command("-p p.json -c nine sent")
      == refused("there's no profile for the carrier nine")
    expect run_command("-p p.json -c mt sent") == refused("there's no profile for the carrier mt")
    expect run_command("-p p.json sent") == refused("sent needs a --carrier before it")
    expect run_command("-p p.json -c mtn sent ./sent") == refused("./sent is given twice")
    expect run_command("-p p.json -c mtn")
      == refused("expected --carrier NAME, and then that carrier's session files")
    expect run_command("-p bad.json -c mtn sent")
      == refused(`bad.json: mtn: can't mix text with decimal or hex`)
  })
}

test "a reader that goes away ends the tool with 141" with scenarios {
  with_tool(() => {
    process = start_command("-p p.json -c mtn sent")
    process.close_output()
    expect process.wait_for_exit(1m) == 141
  })
}

const heading = "sender,recipient,carrier,status,segments,accepted,attempts,done,reason\n"

fn phone(number: Int) -> Text { "234803000000{number}" }

// Expects these lines in acme's statement, after the heading.
fn expect_statement(
  sessions: [List<u8>],
  expected: Str,
  customers_file: Str = customers_json,
  carrier: Str = "mtn",
) {
  with_tool(() => {
    write_file("c.json", customers_file)
    expect run_on(sessions, "--customers c.json --statement acme", carrier)
      == CommandResult { stdout: "{heading}{expected}\n" }
  })
}

fn mixed_sends() -> List<u8> {
  concat([
    submit(1, to: phone(1)) + accept(1, "1A"),
    submit(2, "Sale", phone(2), "SHOP") + accept(2, "1B"),
    submit(3, to: phone(3), sender: "ACME") + accept(3, "1C"),
    submit(4, to: phone(4)) + reject(4),
    submit(5, to: phone(5), sender: "bank") + accept(5, "1D"),
    submit(6, "Win", phone(6), "PROMO") + throttle(6),
    submit(7, to: phone(7)) + accept(7, "1E"),
  ])
}

fn mixed_receipts() -> List<u8> {
  concat([
    worded_receipt("id:26 submit date:2701071159 done date:2701071205 stat:DELIVRD err:000"),
    worded_receipt("id:27 done date:2701071206 stat:DELIVRD err:000"),
    worded_receipt("id:28 done date:2701071207 stat:UNDELIV err:001"),
  ])
}

const acme_lines = """
  BANK,2348030000001,mtn,delivered,1,1,1,2027-01-07 12:05,
  ACME,2348030000003,mtn,failed,1,1,1,,UNDELIV 001
  BANK,2348030000004,mtn,failed,1,0,1,,rejected 0x0b
  BANK,2348030000007,mtn,pending,1,1,1,,
  """

const mixed_totals = """
  customer,texts,delivered,pending,incomplete,unresolved,failed,unsent,accepted
  acme,4,1,1,0,0,2,0,3
  idle-1,0,0,0,0,0,0,0,0
  shop,1,1,0,0,0,0,0,1
  (PROMO),1,0,0,0,0,0,1,0
  (bank),1,0,1,0,0,0,0,1
  """

test "a statement has just its customer's texts" with scenarios {
  expect_statement([mixed_sends(), mixed_receipts()], acme_lines)
}

test "the totals have every customer, and each sender without one" with scenarios {
  with_tool(() => {
    expect run_on([mixed_sends(), mixed_receipts()], "--customers c.json")
      == CommandResult { stdout: "{mixed_totals}\n" }
  })
}

test "a refused send joins the next accepted one, and those that find none join up" with scenarios {
  session = concat([
    submit(1, to: phone(1)) + throttle(1),
    submit(2, to: phone(2)) + accept(2, "1A"),
    submit(3, to: phone(1)) + reject(3, 0x14),
    submit(4, to: phone(1)) + accept(4, "1B"),
    submit(5, to: phone(2)) + accept(5, "1C"),
    submit(6, to: phone(2)) + reject(6, 0x14),
    submit(7, to: phone(2)) + reject(7, 0x45),
    submit(8, to: phone(2)) + throttle(8),
    submit(9, to: phone(3)) + reject(9, 0x14),
    submit(10, "Bye", phone(3)) + accept(10, "1D"),
    worded_receipt("id:27 done date:2701071205 stat:DELIVRD"),
    worded_receipt("id:26 done date:2701071206 stat:DELIVRD"),
  ])
  expected = """
    BANK,2348030000001,mtn,delivered,1,1,3,2027-01-07 12:05,
    BANK,2348030000002,mtn,delivered,1,1,1,2027-01-07 12:06,
    BANK,2348030000002,mtn,pending,1,1,1,,
    BANK,2348030000002,mtn,failed,1,0,3,,rejected 0x45
    BANK,2348030000003,mtn,failed,1,0,1,,rejected 0x14
    BANK,2348030000003,mtn,pending,1,1,1,,
    """
  expect_statement([session], expected)
}

test "a send joins its retry in another file, and may have arrived if unanswered" with scenarios {
  first = concat([
    submit(1, to: phone(1)),
    submit(2, to: phone(2)),
    submit(3, to: phone(3)),
    submit(4, to: phone(4)),
  ])
  second = concat([
    submit(1, to: phone(3)) + accept(1, "1C"),
    submit(2, to: phone(2)) + accept(2, "1B"),
    submit(3, to: phone(1)) + accept(3, "1A"),
    worded_receipt("id:26 done date:270107120559 stat:DELIVRD"),
    worded_receipt("id:27 done date:2701071206 stat:UNDELIV err:001"),
    worded_receipt("id:28 done date:2701081206 stat:EXPIRED"),
  ])
  expected = """
    BANK,2348030000001,mtn,delivered,1,1,2,2027-01-07 12:05,
    BANK,2348030000002,mtn,unresolved,1,1,2,,
    BANK,2348030000003,mtn,failed,1,1,2,,EXPIRED
    BANK,2348030000004,mtn,unresolved,1,0,1,,
    """
  expect_statement([first + reject(3, 0x14), second], expected)
}

test "a multipart text is one line, with all of its attempts" with scenarios {
  sent = concat([
    segment(1, 1, 2, to: phone(1)) + accept(1, "1A"),
    segment(2, 2, 2, to: phone(1)) + throttle(2),
    segment(3, 2, 2, to: phone(1)) + accept(3, "1B"),
    segment(4, 2, 2, to: phone(1)) + accept(4, "1C"),
    segment(5, 1, 2, to: phone(2)) + throttle(5),
    segment(6, 2, 2, to: phone(2)) + throttle(6),
    segment(7, 1, 3, to: phone(3)) + accept(7, "1D"),
    segment(8, 2, 3, to: phone(3)) + accept(8, "1E"),
    segment(9, 3, 3, to: phone(3)) + reject(9, 0x45),
    segment(10, 1, 2, to: phone(4)) + accept(10, "1F"),
    segment(11, 2, 2, to: phone(4)) + throttle(11),
    segment(12, 1, 2, to: phone(5)) + accept(12, "20"),
    segment(14, 2, 2, to: phone(5)) + accept(14, "21"),
  ])
  received = concat([
    worded_receipt("id:26 done date:2612312359 stat:DELIVRD"),
    worded_receipt("id:27 done date:2701010009 stat:DELIVRD"),
    worded_receipt("id:28 done date:2701010002 stat:DELIVRD"),
    worded_receipt("id:28 done date:2701010000 stat:ENROUTE"),
    worded_receipt("id:29 done date:2701071200 stat:DELIVRD"),
    worded_receipt("id:30 done date:2701071200 stat:UNDELIV err:034"),
    worded_receipt("id:31 done date:2701071200 stat:DELIVRD"),
    worded_receipt("id:32 done date:2702281200 stat:DELIVRD"),
    worded_receipt("id:33 done date:2702291200 stat:DELIVRD"),
  ])
  expected = """
    BANK,2348030000001,mtn,delivered,2,2,4,2027-01-01 00:02,
    BANK,2348030000002,mtn,unsent,2,0,2,,
    BANK,2348030000003,mtn,failed,3,2,3,,UNDELIV 034
    BANK,2348030000004,mtn,incomplete,2,1,2,,
    BANK,2348030000005,mtn,delivered,2,2,2,,
    """
  expect_statement([sent, received], expected)
}

test "another customer's text can dispute a receipt, and problems exit with 1" with scenarios {
  session = concat([
    submit(1, to: phone(1), sender: `A,"B"`) + accept(1, "1A"),
    submit(2, "Sale", phone(2), "SHOP") + accept(2, "1A"),
    worded_receipt("id:26 done date:2701071205 stat:DELIVRD"),
    [0, 0, 0],
  ])
  with_tool(() => {
    write_file("c.json", `{"acme": ["A,\"B\""], "shop": ["SHOP"]}`)
    expect run_on([session], "--customers c.json --statement acme") == CommandResult {
      exit_code: 1,
      stdout: "{heading}\"A,\"\"B\"\"\",2348030000001,mtn,unresolved,1,1,1,,\n",
      stderr: "receipt-matcher: the sessions have 1 problem, listed in the report\n",
    }
  })
}

test "a bad customers file exits with 2, and the message has the name or sender" with scenarios {
  (source, message) = each(
    (
      `{"acme": ["BANK"], "shop": ["SHOP", "BANK"]}`,
      `the sender "BANK" belongs to both acme and shop`,
    ),
    (
      `{"../acme": ["BANK"]}`,
      `"../acme" can't be a customer's name, which has only lowercase letters, digits and hyphens`,
    ),
    (`{"acme": ["*"]}`, `acme has an entry that's just "*", which would fit every sender`),
    (
      `{"acme": ["BANK*"], "shop": ["BANKSY"]}`,
      `the sender "BANKSY" belongs to both acme and shop`,
    ),
    (`{"acme": ["ZED*"], "shop": ["ZED*"]}`, `the sender "ZED*" belongs to both acme and shop`),
    (`{"acme": "BANK"}`, `acme: must be a list`),
    (`{"acme": ["A"], "acme": ["B"]}`, `acme: appears twice`),
  )
  with_tool(() => {
    write_file("c.json", source)
    expect run_on([mixed_sends()], "--customers c.json {each("", "--save out")}")
      == refused("c.json: {message}")
    expect read_file("out/acme.csv") is none and read_file("acme.csv") is none
  })
}

test "options that don't fit the customers exit with 2" with scenarios {
  (options, message) = each(
    ("--statement acme", "--statement acme needs --customers"),
    ("--customers c.json --json", "--customers can't be used with --json"),
    ("--customers c.json --statement Acme", "there's no customer Acme in c.json"),
    ("--customers c.json --statement PROMO", "there's no customer PROMO in c.json"),
    ("--save out", "--save needs --customers"),
    ("--customers c.json --save out --json", "--customers can't be used with --json"),
    ("--customers c.json --save out --statement x", "there's no customer x in c.json"),
    ("--customers c.json --save out -c mtn x", `"x": no such file or folder`),
    ("--customers x", `"x": no such file or folder`),
  )
  with_tool(() => {
    expect run_on([mixed_sends()], options) == refused(message)
    expect read_file("out/acme.csv") is none
  })
}

test "--save writes each customer's statement just as it's printed" with scenarios {
  with_tool(() => {
    expect run_on([mixed_sends(), mixed_receipts()], "--customers c.json --save out")
      == CommandResult { stdout: "{mixed_totals}\n" }
    expect read_file("out/acme.csv") == "{heading}{acme_lines}\n"
    expect read_file("out/idle-1.csv") == heading

    printed = run_command("--customers c.json --statement shop -p p.json -c mtn a b").stdout
    expect printed == "{heading}SHOP,2348030000002,mtn,delivered,1,1,1,2027-01-07 12:06,\n"
    expect read_file("out/shop.csv") == printed
  })
}

test "--save replaces every statement, even beside --statement or a problem" with scenarios {
  with_tool(() => {
    write_file("out/acme.csv", "old")
    write_file("out/former.csv", "old")
    options = "--customers c.json --save out --statement idle-1"
    run = run_on([mixed_sends(), mixed_receipts() + [0]], options)
    expect run.exit_code == 1 and run.stdout == heading
    expect read_file("out/acme.csv") == "{heading}{acme_lines}\n"
    expect read_file("out/former.csv") == "old"
  })
}

test "a statement that can't be saved exits with 3" with scenarios {
  with_tool(() => {
    if each(true, false) { write_file("out", "") } else { write_file("out/shop.csv/inside", "") }
    run = run_on([mixed_sends()], "--customers c.json --save out")
    expect run.exit_code == 3 and run.stdout == ""
    expect run.stderr.starts_with(`receipt-matcher: the statements weren't all saved: "out`)
  })
}

test "a statement is replaced whole or not at all, whatever fails" with scenarios {
  with_tool(() => {
    write_file("c.json", `{"acme": ["BANK"]}`)
    write_file("out/acme.csv", "old")
    scenarios.check_all_or_nothing("--customers c.json --save out -p p.json -c mtn sent received")
  })
}

test "two runs that save at once leave one's statement whole" with scenarios {
  with_tool(() => {
    write_file("c.json", `{"acme": ["BANK"]}`)
    command = "--customers c.json --save out -p p.json -c mtn sent"
    scenarios.check_concurrent(command, "{command} received")
  })
}

fn similar_sends() -> List<u8> {
  concat([
    submit(1, to: phone(1), sender: "BANKNG") + accept(1, "1A"),
    submit(2, to: phone(2), sender: "BANK") + accept(2, "1B"),
    submit(3, to: phone(3), sender: "SHOP") + accept(3, "1C"),
    submit(4, to: phone(4), sender: "BANK-OTP") + accept(4, "1D"),
    submit(5, to: phone(5), sender: "bank") + accept(5, "1E"),
    submit(6, to: phone(6), sender: "MYBANK") + throttle(6),
    submit(7, to: phone(7), sender: "BAN") + accept(7, "1F"),
    submit(8, to: phone(8), sender: "SHOP2") + reject(8),
  ])
}

fn similar_receipts() -> List<u8> {
  concat([
    worded_receipt("id:27 done date:2701071205 stat:DELIVRD err:000"),
    worded_receipt("id:28 done date:2701071205 stat:DELIVRD err:000"),
    worded_receipt("id:29 done date:2701071205 stat:UNDELIV err:001"),
  ])
}

const starred_lines = """
  BANKNG,2348030000001,mtn,pending,1,1,1,,
  BANK,2348030000002,mtn,delivered,1,1,1,2027-01-07 12:05,
  BANK-OTP,2348030000004,mtn,failed,1,1,1,,UNDELIV 001
  """

test "a statement has each text that a star fits, once, in order and as it was sent"
    with scenarios {
  source = each(`{"acme": ["BANK*"], "shop": ["SHOP"]}`, `{"acme": ["BANK-*", "BANK", "BANK*"]}`)
  expect_statement([similar_sends(), similar_receipts()], starred_lines, source)
}

test "senders that a star fits are totaled and saved as their customer's" with scenarios {
  expected = """
    customer,texts,delivered,pending,incomplete,unresolved,failed,unsent,accepted
    acme,3,1,1,0,0,1,0,3
    idle,0,0,0,0,0,0,0,0
    shop,1,1,0,0,0,0,0,1
    (BAN),1,0,1,0,0,0,0,1
    (MYBANK),1,0,0,0,0,0,1,0
    (SHOP2),1,0,0,0,0,1,0,0
    (bank),1,0,1,0,0,0,0,1
    """
  with_tool(() => {
    write_file("c.json", `{"shop": ["SHOP"], "acme": ["BANK*"], "idle": ["ZED*"]}`)
    expect run_on([similar_sends(), similar_receipts()], "--customers c.json --save out")
      == CommandResult { stdout: "{expected}\n" }
    expect read_file("out/acme.csv") == "{heading}{starred_lines}\n"
  })
}

test "a text is billed once, however many of its customer's entries fit it" with scenarios {
  source = `{"acme": ["BANK*", "BANK", "BANK-*", "BANK*", "MYBANK"], "shop": ["SHOP*"]}`
  expected = """
    customer,texts,delivered,pending,incomplete,unresolved,failed,unsent,accepted
    acme,4,1,1,0,0,1,1,3
    shop,2,1,0,0,0,1,0,1
    (BAN),1,0,1,0,0,0,0,1
    (bank),1,0,1,0,0,0,0,1
    """
  with_tool(() => {
    write_file("c.json", source)
    expect run_on([similar_sends(), similar_receipts()], "--customers c.json")
      == CommandResult { stdout: "{expected}\n" }
  })
}

test "only an entry's last character is special" with scenarios {
  session = concat([
    submit(1, to: phone(1), sender: "A*B") + accept(1, "1"),
    submit(2, to: phone(2), sender: "AXB") + accept(2, "2"),
    submit(3, to: phone(3), sender: "A*BC") + accept(3, "3"),
    submit(4, to: phone(4), sender: "C*") + accept(4, "4"),
    submit(5, to: phone(5), sender: "C*1") + accept(5, "5"),
    submit(6, to: phone(6), sender: "CD") + accept(6, "6"),
  ])
  expected = """
    A*B,2348030000001,mtn,pending,1,1,1,,
    C*,2348030000004,mtn,pending,1,1,1,,
    C*1,2348030000005,mtn,pending,1,1,1,,
    """
  expect_statement([session], expected, `{"acme": ["A*B", "C**"]}`)
}

test "senders that one star fits don't share retries or segments" with scenarios {
  session = concat([
    submit(1, to: phone(1), sender: "BANK1") + throttle(1),
    submit(2, to: phone(1), sender: "BANK2") + accept(2, "1A"),
    segment(3, 1, 2, "one", to: phone(2), sender: "BANK1") + accept(3, "1B"),
    segment(4, 2, 2, "two", to: phone(2), sender: "BANK2") + accept(4, "1C"),
    worded_receipt("id:26 done date:2701071205 stat:DELIVRD err:000"),
    worded_receipt("id:27 done date:2701071205 stat:DELIVRD err:000"),
    worded_receipt("id:28 done date:2701071205 stat:DELIVRD err:000"),
  ])
  expected = """
    BANK1,2348030000001,mtn,unsent,1,0,1,,
    BANK2,2348030000001,mtn,delivered,1,1,1,2027-01-07 12:05,
    BANK1,2348030000002,mtn,incomplete,2,1,1,,
    BANK2,2348030000002,mtn,incomplete,2,1,1,,
    """
  expect_statement([session], expected, `{"acme": ["BANK*"]}`)
}

test "a copy of a session is a problem, and isn't billed again" with scenarios {
  session = submit(1, to: phone(1)) + accept(1, "1A") + worded_receipt("id:26 stat:DELIVRD")
  sent_again = submit(1, to: phone(1)) + accept(1, "1B") + worded_receipt("id:27 stat:DELIVRD")
  expected = """
    BANK,2348030000001,mtn,unresolved,1,1,1,,
    BANK,2348030000001,mtn,delivered,1,1,1,,
    """
  with_tool(() => {
    expect run_on([session, session, sent_again], "--customers c.json --statement acme")
      == CommandResult {
        exit_code: 1,
        stdout: "{heading}{expected}\n",
        stderr: "receipt-matcher: the sessions have 1 problem, listed in the report\n",
      }
  })
}

test "the report says where each copy's first is, and credits a receipt to neither" with scenarios {
  sent = submit(1, "Hi", phone(1)) + accept(1, "1A")
  expected = """
    Messages
      unresolved  mtn  BANK -> 2348030000001
        1/1 ambiguous  a@0 seq 1 id 1A

    Unmatched receipts
      mtn  b@90 id 26 stat DELIVRD  unresolved, since it fits both a@0 and a@90

    Problems
      a@90  this submit_sm looks like a copy of the one at a@0
      a@180  0x00000099 isn't an SMPP 3.4 command
      b@0  this submit_sm looks like a copy of the one at a@0

    1 message: 0 delivered, 0 pending, 0 incomplete, 1 unresolved, 0 failed
    """
  with_tool(() => {
    run = run_on([sent + sent + wire.pdu(0x99, 2), sent + worded_receipt("id:26 stat:DELIVRD")])
    expect run.exit_code == 1 and run.stdout == "{expected}\n"
  })
}

// The lines for a plan's texts, given each from its status on. A plan's identifiers are glo's.
fn planned(rows: [Str]) -> Text { rows.map(row => "BANK,{wire.phone},glo,{row}").join("\n") }

test "a text that stops at a refusal doesn't spoil the others" with scenarios {
  (whole, rejected) = ("delivered,2,2,2,,", "failed,2,0,1,,rejected 0x14")
  (sessions, expected) = each(
    (plans.sessions("A1 A2 B1# C1 C2"), planned([whole, rejected, whole])),
    (plans.sessions("B1# A1 A2 C1 C2"), planned([rejected, whole, whole])),
    (plans.sessions("A1 A2 C1 C2 | B1#"), planned([whole, whole, rejected])),
    (plans.sessions("A1 A2 B1! C1 C2"), planned([whole, "unsent,2,0,1,,", whole])),
    (
      plans.sessions("A1 A2! | B1! C1 C2 C3", total: 3),
      planned(["incomplete,3,1,2,,", "unsent,3,0,1,,", "delivered,3,3,3,,"]),
    ),
  )
  expect_statement(sessions, expected, carrier: "glo")
}

test "a text that's retried whole is one line, and doesn't spoil the others" with scenarios {
  (plan, other) = each(
    ("A1 A2# A1 A2 B1 B2", "delivered,2,2,2,,"),
    ("A1 A2? | B1 B2x A1 A2", "failed,2,2,2,,UNDELIV"),
  )
  expect_statement(plans.sessions(plan), planned(["delivered,2,2,4,,", other]), carrier: "glo")
}

test "a refused repeat doesn't merge whole sendings" with scenarios {
  expected = planned(["failed,2,2,3,,rejected 0x14", "failed,2,2,2,,UNDELIV"])
  expect_statement(plans.sessions("A1x A2 | A1 A2x | A1#"), expected, carrier: "glo")
}

test "a segment that could belong to either of two texts tangles them" with scenarios {
  expect_statement(plans.sessions("A1 T2# B1 T2"), planned(["unresolved,2,2,4,,"]), carrier: "glo")
}

test "a receipt may have spaces after its colons, and an empty field stays empty" with scenarios {
  texts: List<Str> = [
    "id: 26 done date: 2701071201 stat: DELIVRD err: 000",
    "id:  27 stat: UNDELIV err: 001",
    "id:28 stat:UNDELIV err: done date:2701071201",
    "id:29 stat: text: DELIVRD",
    "id: sub:30 stat:DELIVRD text: 30",
  ]
  var session = List<u8>()
  for at, text in texts {
    sequence = u32(at + 1)
    session.append(submit(sequence, to: phone(at + 1)) + accept(sequence, (0x1a + at).hex(2)))
    session.append(worded_receipt(text))
  }

  expected = """
    BANK,2348030000001,mtn,delivered,1,1,1,2027-01-07 12:01,
    BANK,2348030000002,mtn,failed,1,1,1,,UNDELIV 001
    BANK,2348030000003,mtn,failed,1,1,1,,UNDELIV
    BANK,2348030000004,mtn,unresolved,1,1,1,,
    BANK,2348030000005,mtn,pending,1,1,1,,
    """
  expect_statement([session], expected)
}

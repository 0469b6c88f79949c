// Which reply and which receipts a text gets.
import server/scenarios { CommandResult, run_command, write_file }
import ../main { expect_statement, phone, run_on, with_tool }
import ../wire {
  accept, deliver, message_state, nack, receipt, receipted_id, segment, submit, worded_receipt,
}

test "the carrier's refusal of our own reply doesn't fail a text that it accepts" with scenarios {
  padding = wire.parameter(0x1400, "...")
  session = concat([
    deliver(5, "STOP") + wire.pdu(0x8000_0005, 5, [0]),
    submit(5) + wire.pdu(0x8000_0000, 5, padding, status: 2),
    wire.pdu(0x8000_0004, 5, concat(["1A", [0], padding])) + receipt("26"),
  ])
  expected = """
    Messages
      delivered   mtn  BANK -> 2348031234567
        1/1 delivered  a@90 seq 5 id 1A
            receipt a@213 id 26 stat DELIVRD err 000

    1 message: 1 delivered, 0 pending, 0 incomplete, 0 unresolved, 0 failed
    """
  with_tool(() => {
    expect run_on([session]) == CommandResult { stdout: "{expected}\n" }
  })
}

test "a generic_nack stands only if its number is used again before a reply" with scenarios {
  session = concat([
    submit(5, to: phone(1)) + nack(5, 2),
    submit(5, to: phone(2)) + accept(5, "1A"),
    submit(6, to: phone(3)) + nack(6, 0x58) + accept(6, "1B"),
    receipt("26", source: phone(2)),
  ])
  expected = """
    Messages
      failed      mtn  BANK -> 2348030000001
        1/1 rejected  a@0 seq 5 status 0x02
      delivered   mtn  BANK -> 2348030000002
        1/1 delivered  a@90 seq 5 id 1A
            receipt a@292 id 26 stat DELIVRD err 000
      pending     mtn  BANK -> 2348030000003
        1/1 pending  a@183 seq 6 id 1B

    3 messages: 1 delivered, 1 pending, 0 incomplete, 0 unresolved, 1 failed
    """
  with_tool(() => {
    expect run_on([session]) == CommandResult { stdout: "{expected}\n" }
  })
}

test "a receipt never finds another carrier's text" with scenarios {
  with_tool(() => {
    report = run_command("--json -p p.json -c mtn sent -c glo received").stdout
    expect report.contains(`"status":"pending"`) and report.contains(`"reason":"no_submission"`)
  })
}

test "each carrier's identifiers are read in its own notation" with scenarios {
  profiles = `
    {
      "mtn": {"reply": "hex", "receipt": "decimal"},
      "glo": {"reply": "decimal", "receipt": "hex"},
      "air": {"reply": "text", "receipt": "text"}
    }
    `
  expected = """
    Messages
      pending     mtn  BANK -> 2348030000001
        1/1 pending  m@0 seq 1 id 1A
      failed      glo  BANK -> 2348030000001
        1/1 failed  g@0 seq 1 id 26
            receipt g@93 id 0x1a stat EXPIRED
      delivered   air  BANK -> 2348030000002
        1/1 delivered  t@0 seq 1 id u-1a
            receipt t@171 id u-1a stat DELIVRD

    Unmatched receipts
      air  t@95 id U-1A stat UNDELIV  fits no submission

    3 messages: 1 delivered, 1 pending, 0 incomplete, 0 unresolved, 1 failed
    """
  with_tool(() => {
    write_file("p.json", profiles)
    write_file("m", submit(1, to: phone(1)) + accept(1, "1A"))
    write_file("g", concat([
      submit(1, to: phone(1)) + accept(1, "26"),
      worded_receipt("id:0x1a stat:EXPIRED"),
    ]))
    write_file("t", concat([
      submit(1, to: phone(2)) + accept(1, "u-1a"),
      worded_receipt("id:U-1A stat:UNDELIV") + worded_receipt("id:u-1a stat:DELIVRD"),
    ]))
    expect run_command("-p p.json -c mtn m -c glo g -c air t")
      == CommandResult { stdout: "{expected}\n" }
  })
}

test "halves of a text on two carriers don't make a delivered one" with scenarios {
  with_tool(() => {
    write_file("first", segment(1, 1, 2) + accept(1, "1") + receipt("1"))
    write_file("second", segment(2, 2, 2) + accept(2, "2") + receipt("2"))
    expect run_command("-p p.json -c mtn first second").stdout
      .ends_with("1 message: 1 delivered, 0 pending, 0 incomplete, 0 unresolved, 0 failed\n")
    expect run_command("-p p.json -c mtn first -c glo second").stdout
      .ends_with("2 messages: 0 delivered, 0 pending, 2 incomplete, 0 unresolved, 0 failed\n")
  })
}

test "another phone's receipt neither delivers a text nor fails it" with scenarios {
  sent =
    concat([submit(1, to: phone(1)) + accept(1, "1A"), submit(2, to: phone(2)) + accept(2, "1B")])
  received = concat([
    receipt("26", source: phone(7)),
    receipt("27", "UNDELIV", source: "BANK", destination: "+2348030000008"),
    receipt("27", source: phone(2)),
  ])
  expected = """
    Messages
      pending     mtn  BANK -> 2348030000001
        1/1 pending  a@0 seq 1 id 1A
      delivered   mtn  BANK -> 2348030000002
        1/1 delivered  a@93 seq 2 id 1B
            receipt b@371 id 27 stat DELIVRD err 000

    Unmatched receipts
      mtn  b@0 id 26 stat DELIVRD err 000  names another phone, so it isn't for a@0
      mtn  b@185 id 27 stat UNDELIV err 000  names another phone, so it isn't for a@93

    2 messages: 1 delivered, 1 pending, 0 incomplete, 0 unresolved, 0 failed
    """
  with_tool(() => {
    expect run_on([sent, received]) == CommandResult { stdout: "{expected}\n" }
  })
}

test "another phone's receipt doesn't complete a multipart text" with scenarios {
  session = concat([
    segment(1, 1, 2) + accept(1, "1A") + segment(2, 2, 2) + accept(2, "1B"),
    receipt("26") + receipt("27", source: "08030000007"),
  ])
  unmatched = `{"kind":"unmatched_receipt","reason":"other_phone","carrier":"mtn",`
    + `"receipt":{"at":{"file":"a","offset":383},"id":"27","state":"DELIVRD","error":"000"},`
    + `"fits":[{"file":"a","offset":99}]}`
  with_tool(() => {
    report = run_on([session], "--json").stdout
    expect report.starts_with(`{"kind":"message","status":"pending",`)
    expect report.lines()[1..] == [unmatched]
  })
}

test "respelled, swapped, blank and masked addresses still match" with scenarios {
  (sender, to, source, destination) = each(
    ("BANK", "2348030000001", "08030000001", "BANK"),
    ("BANK", "2348030000002", "BANK", "+2348030000002"),
    ("BANK", "2348030000003", "", ""),
    ("BANK", "2348030000004", "234803XXXX004", "BANK"),
    ("2349090000000", "2348030000005", "", "09090000000"),
    ("BANK", "32811", "2348030000006", "BANK"),
  )
  with_tool(() => {
    sent = submit(1, to: to, sender: sender) + accept(1, "1A")
    expect run_on([sent, receipt("26", source: source, destination: destination)]).stdout
      .ends_with("1 message: 1 delivered, 0 pending, 0 incomplete, 0 unresolved, 0 failed\n")
  })
}

test "a receipt's other reasons come before the phone that it names" with scenarios {
  session = concat([
    receipt("27", source: phone(7)),
    submit(1, to: phone(1)) + accept(1, "1A"),
    submit(2, to: phone(2)) + accept(2, "1A"),
    submit(3, to: phone(3)) + accept(3, "1B"),
    receipt("26", source: phone(1)),
  ])
  expected = """
    Messages
      unresolved  mtn  BANK -> 2348030000001
        1/1 ambiguous  a@185 seq 1 id 1A
      unresolved  mtn  BANK -> 2348030000002
        1/1 ambiguous  a@278 seq 2 id 1A
      pending     mtn  BANK -> 2348030000003
        1/1 pending  a@371 seq 3 id 1B

    Unmatched receipts
      mtn  a@0 id 27 stat DELIVRD err 000  came before a@371 was sent, so it's for an older text
      mtn  a@464 id 26 stat DELIVRD err 000  unresolved, since it fits both a@185 and a@278

    3 messages: 0 delivered, 1 pending, 0 incomplete, 2 unresolved, 0 failed
    """
  with_tool(() => {
    expect run_on([session]) == CommandResult { stdout: "{expected}\n" }
  })
}

test "a deliver_sm with both parameters is a receipt, whatever its esm_class" with scenarios {
  sent = submit(1) + accept(1, "1A") + submit(2) + accept(2, "1B")
  received = concat([
    deliver(1, "id:26 stat:DELIVRD", receipted_id("1A") + message_state(2)),
    deliver(2, "STOP"),
    deliver(3, "", receipted_id("1B") + message_state(5), esm_class: 8),
    deliver(4, "", receipted_id("1A") + message_state(1)),
  ])
  expected = """
    Messages
      delivered   mtn  BANK -> 2348031234567
        1/1 delivered  a@0 seq 1 id 1A
            receipt b@0 id 26 stat DELIVRD
            receipt b@253 id 1A stat ENROUTE
      failed      mtn  BANK -> 2348031234567
        1/1 failed  a@93 seq 2 id 1B
            receipt b@172 id 1B stat UNDELIV

    2 messages: 1 delivered, 0 pending, 0 incomplete, 0 unresolved, 1 failed
    """
  with_tool(() => {
    expect run_on([sent, received]) == CommandResult { stdout: "{expected}\n" }
  })
}

test "a receipt may have spaces after its colons, and an empty field stays empty" with scenarios {
  texts: List<Str> = [
    "id: 26 done date: 2701071201 stat: DELIVRD err: 000",
    "id:  27 stat: UNDELIV err: 001",
    "id:28 stat:UNDELIV err: done date:2701071201",
    "id:29 stat: text: DELIVRD",
    "id: sub:30 stat:DELIVRD text: 30",
  ]
  var session = List<u8>()
  for at, text in texts {
    sequence = u32(at + 1)
    session.append(submit(sequence, to: phone(at + 1)) + accept(sequence, (0x1a + at).hex(2)))
    session.append(worded_receipt(text))
  }

  expected = """
    BANK,2348030000001,mtn,delivered,1,1,1,2027-01-07 12:01,
    BANK,2348030000002,mtn,failed,1,1,1,,UNDELIV 001
    BANK,2348030000003,mtn,failed,1,1,1,,UNDELIV
    BANK,2348030000004,mtn,unresolved,1,1,1,,
    BANK,2348030000005,mtn,pending,1,1,1,,
    """
  expect_statement([session], expected)
}

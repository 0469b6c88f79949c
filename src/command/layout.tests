// How the report is laid out, as a listing and as JSON.
import server/scenarios { CommandResult, run_command, write_file }
import ../main { phone, run_on, with_tool }
import ../wire { accept, bind, receipt, reject, segment, submit, throttle, worded_receipt }

test "a text is followed from one connection to another" with scenarios {
  message = `{"kind":"message","status":"delivered","carrier":"mtn","sender":"BANK",`
    + `"recipient":"2348031234567","segment_count":1,"missing_segments":[],"tangled":false,`
    + `"submissions":[{"segment":1,"outcome":"delivered","at":{"file":"sent","offset":34},`
    + `"sequence":2,"id":"10","receipts":[{"at":{"file":"received","offset":34},`
    + `"id":"16","state":"DELIVRD","error":"000"}]}]}`
  with_tool(() => {
    expect run_command("--json -p p.json -c mtn received sent")
      == CommandResult { stdout: "{message}\n" }
  })
}

test "each of the other kinds of entry is a line of JSON" with scenarios {
  session = concat([segment(1, 2, 3), throttle(1), receipt("7"), reject(9), wire.pdu(0x99, 1)])
  expected = [
    `{"kind":"throttled","carrier":"glo","sender":"BANK","recipient":"2348031234567",`
      + `"segment":2,"segment_count":3,"at":{"file":"day","offset":0},"sequence":1,`
      + `"resubmitted":false}`,
    `{"kind":"unmatched_receipt","reason":"no_submission","carrier":"glo",`
      + `"receipt":{"at":{"file":"day","offset":96},"id":"7","state":"DELIVRD","error":"000"},`
      + `"fits":[]}`,
    `{"kind":"unmatched_reply","carrier":"glo","at":{"file":"day","offset":280},"sequence":9,`
      + `"command_status":11}`,
    `{"kind":"problem","at":{"file":"day","offset":296},`
      + `"message":"0x00000099 isn't an SMPP 3.4 command"}`,
  ]
  with_tool(() => {
    write_file("empty", "")
    write_file("day", session)
    run = run_command("--json -p p.json -c mtn empty -c glo day")
    expect run.exit_code == 1 and run.stdout == "{expected.join("\n")}\n"
  })
}

test "the listing has a section for each kind of entry" with scenarios {
  session = concat([
    bind(),
    segment(2, 1, 2) + accept(2, "A1") + segment(3, 2, 2) + throttle(3),
    segment(4, 2, 2)
      + accept(4, "A2")
      + receipt("161")
      + receipt("162")
      + receipt("162", "ENROUTE"),
    segment(5, 1, 2, reference: 10) + reject(5) + submit(6) + throttle(6),
    submit(7, "a") + accept(7, "B1") + submit(8, "b") + accept(8, "B1") + receipt("177"),
    receipt("999", "EXPIRED") + reject(20) + wire.pdu(0x99, 21),
  ])
  expected = """
    Messages
      delivered   mtn  BANK -> 2348031234567
        1/2 delivered  day@34 seq 2 id A1
            receipt day@328 id 161 stat DELIVRD err 000
        2/2 delivered  day@229 seq 4 id A2
            receipt day@514 id 162 stat DELIVRD err 000
            receipt day@700 id 162 stat ENROUTE err 000
      failed      mtn  BANK -> 2348031234567
        1/2 rejected  day@886 seq 5 status 0x0b
        2/2 missing
      unresolved  mtn  BANK -> 2348031234567
        1/1 ambiguous  day@1072 seq 7 id B1
      unresolved  mtn  BANK -> 2348031234567
        1/1 ambiguous  day@1161 seq 8 id B1

    Throttled attempts
      mtn  BANK -> 2348031234567  2/2  day@133 seq 3  resubmitted
      mtn  BANK -> 2348031234567  1/1  day@982 seq 6  not resubmitted

    Unmatched receipts
      mtn  day@1250 id 177 stat DELIVRD err 000  unresolved, since it fits both day@1072 and day@1161
      mtn  day@1436 id 999 stat EXPIRED err 000  fits no submission

    Unmatched replies
      mtn  day@1622 seq 20 status 0x0b

    Problems
      day@1638  0x00000099 isn't an SMPP 3.4 command

    4 messages: 1 delivered, 0 pending, 0 incomplete, 2 unresolved, 1 failed
    """
  with_tool(() => {
    write_file("day", session)
    expect run_command("-p p.json -c mtn day").stdout == "{expected}\n"
  })
}

test "the listing explains a tangled text, and each receipt that it can't use" with scenarios {
  session = concat([
    segment(1, 1, 2, "A") + segment(2, 1, 2, "B"),
    accept(9, "7") + receipt("7") + receipt("7f"),
  ])
  expected = """
    Messages
      unresolved  glo  BANK -> 2348031234567
        these are segments of several texts that share a reference
        1/2 unanswered  day@0 seq 1
        1/2 unanswered  day@76 seq 2
        2/2 missing

    Unmatched receipts
      glo  day@170 id 7 stat DELIVRD err 000  its submission wasn't read, see day@152
      glo  day@354 id 7f stat DELIVRD err 000  has no identifier in the profile's notation

    Unmatched replies
      glo  day@152 seq 9 id 7

    1 message: 0 delivered, 0 pending, 0 incomplete, 1 unresolved, 0 failed
    """
  with_tool(() => {
    write_file("day", session)
    expect run_command("-p p.json -c glo day") == CommandResult { stdout: "{expected}\n" }
  })
}

test "the listing explains a receipt that's older than the text with its identifier"
    with scenarios {
  with_tool(() => {
    write_file("day", receipt("7") + submit(1) + accept(1, "7"))
    expect run_command("-p p.json -c glo day").stdout.contains(
      "day@0 id 7 stat DELIVRD err 000  came before day@184 was sent, so it's for an older text\n"
    )
  })
}

test "an address can't forge a line of the listing" with scenarios {
  with_tool(() => {
    write_file("odd", submit(1, to: "1\n  delivered\u{1b}[2J"))
    expect run_command("-p p.json -c mtn odd").stdout.contains("1\u{fffd}  delivered\u{fffd}[2J\n")
  })
}

test "the listing says what's missing, and what became of each throttled attempt" with scenarios {
  session = concat([
    submit(1, to: phone(1)) + throttle(1),
    submit(2, to: phone(1)) + accept(2, "1A"),
    submit(3, to: phone(2)) + throttle(3),
    segment(4, 1, 2, to: phone(3)) + accept(4, "1B"),
    accept(9, "1C"),
    ["26", "27", "28", "1A"].flat_map(id => worded_receipt("id:{id} stat:DELIVRD")),
  ])
  expected = """
    Messages
      delivered   mtn  BANK -> 2348030000001
        1/1 delivered  a@90 seq 2 id 1A
            receipt a@391 id 26 stat DELIVRD
      incomplete  mtn  BANK -> 2348030000003
        1/2 delivered  a@273 seq 4 id 1B
            receipt a@465 id 27 stat DELIVRD
        2/2 missing

    Throttled attempts
      mtn  BANK -> 2348030000001  1/1  a@0 seq 1  resubmitted
      mtn  BANK -> 2348030000002  1/1  a@183 seq 3  not resubmitted

    Unmatched receipts
      mtn  a@539 id 28 stat DELIVRD  its submission wasn't read, see a@372
      mtn  a@613 id 1A stat DELIVRD  has no identifier in the profile's notation

    Unmatched replies
      mtn  a@372 seq 9 id 1C

    2 messages: 1 delivered, 0 pending, 1 incomplete, 0 unresolved, 0 failed
    """
  with_tool(() => {
    expect run_on([session]) == CommandResult { stdout: "{expected}\n" }
  })
}

test "the listing says why each unresolved text is so" with scenarios {
  session = concat([
    submit(1, to: phone(1)) + accept(1, "1A"),
    submit(2, to: phone(2)) + accept(2, "1B"),
    submit(3, to: phone(3)) + submit(3, "Other", phone(3)) + accept(3, "1C") + accept(3, "1D"),
    submit(4, to: phone(4)) + bind() + reject(4),
    worded_receipt("id:26 stat:DELIVRD") + worded_receipt("id:26 stat:UNDELIV"),
    worded_receipt("id:27 stat:UNKNOWN"),
  ])
  expected = """
    Messages
      unresolved  mtn  BANK -> 2348030000001
        1/1 conflicting  a@0 seq 1 id 1A
            receipt a@496 id 26 stat DELIVRD
            receipt a@570 id 26 stat UNDELIV
      unresolved  mtn  BANK -> 2348030000002
        1/1 unknown  a@93 seq 2 id 1B
            receipt a@644 id 27 stat UNKNOWN
      unresolved  mtn  BANK -> 2348030000003
        1/1 ambiguous  a@186 seq 3
      unresolved  mtn  BANK -> 2348030000003
        1/1 ambiguous  a@260 seq 3
      unresolved  mtn  BANK -> 2348030000004
        1/1 unanswered  a@372 seq 4

    Unmatched replies
      mtn  a@480 seq 4 status 0x0b

    5 messages: 0 delivered, 0 pending, 0 incomplete, 5 unresolved, 0 failed
    """
  with_tool(() => {
    expect run_on([session]) == CommandResult { stdout: "{expected}\n" }
  })
}

// Which attempts share a line of a statement, and what that line says.
import server/scenarios
import ../main { expect_statement, phone }
import ../plans
import ../wire { accept, reject, segment, submit, throttle, worded_receipt }

test "a refused send joins the next accepted one, and those that find none join up" with scenarios {
  session = concat([
    submit(1, to: phone(1)) + throttle(1),
    submit(2, to: phone(2)) + accept(2, "1A"),
    submit(3, to: phone(1)) + reject(3, 0x14),
    submit(4, to: phone(1)) + accept(4, "1B"),
    submit(5, to: phone(2)) + accept(5, "1C"),
    submit(6, to: phone(2)) + reject(6, 0x14),
    submit(7, to: phone(2)) + reject(7, 0x45),
    submit(8, to: phone(2)) + throttle(8),
    submit(9, to: phone(3)) + reject(9, 0x14),
    submit(10, "Bye", phone(3)) + accept(10, "1D"),
    worded_receipt("id:27 done date:2701071205 stat:DELIVRD"),
    worded_receipt("id:26 done date:2701071206 stat:DELIVRD"),
  ])
  expected = """
    BANK,2348030000001,mtn,delivered,1,1,3,2027-01-07 12:05,
    BANK,2348030000002,mtn,delivered,1,1,1,2027-01-07 12:06,
    BANK,2348030000002,mtn,pending,1,1,1,,
    BANK,2348030000002,mtn,failed,1,0,3,,rejected 0x45
    BANK,2348030000003,mtn,failed,1,0,1,,rejected 0x14
    BANK,2348030000003,mtn,pending,1,1,1,,
    """
  expect_statement([session], expected)
}

test "a send joins its retry in another file, and may have arrived if unanswered" with scenarios {
  first = concat([
    submit(1, to: phone(1)),
    submit(2, to: phone(2)),
    submit(3, to: phone(3)),
    submit(4, to: phone(4)),
  ])
  second = concat([
    submit(1, to: phone(3)) + accept(1, "1C"),
    submit(2, to: phone(2)) + accept(2, "1B"),
    submit(3, to: phone(1)) + accept(3, "1A"),
    worded_receipt("id:26 done date:270107120559 stat:DELIVRD"),
    worded_receipt("id:27 done date:2701071206 stat:UNDELIV err:001"),
    worded_receipt("id:28 done date:2701081206 stat:EXPIRED"),
  ])
  expected = """
    BANK,2348030000001,mtn,delivered,1,1,2,2027-01-07 12:05,
    BANK,2348030000002,mtn,unresolved,1,1,2,,
    BANK,2348030000003,mtn,failed,1,1,2,,EXPIRED
    BANK,2348030000004,mtn,unresolved,1,0,1,,
    """
  expect_statement([first + reject(3, 0x14), second], expected)
}

test "a multipart text is one line, with all of its attempts" with scenarios {
  sent = concat([
    segment(1, 1, 2, to: phone(1)) + accept(1, "1A"),
    segment(2, 2, 2, to: phone(1)) + throttle(2),
    segment(3, 2, 2, to: phone(1)) + accept(3, "1B"),
    segment(4, 2, 2, to: phone(1)) + accept(4, "1C"),
    segment(5, 1, 2, to: phone(2)) + throttle(5),
    segment(6, 2, 2, to: phone(2)) + throttle(6),
    segment(7, 1, 3, to: phone(3)) + accept(7, "1D"),
    segment(8, 2, 3, to: phone(3)) + accept(8, "1E"),
    segment(9, 3, 3, to: phone(3)) + reject(9, 0x45),
    segment(10, 1, 2, to: phone(4)) + accept(10, "1F"),
    segment(11, 2, 2, to: phone(4)) + throttle(11),
    segment(12, 1, 2, to: phone(5)) + accept(12, "20"),
    segment(14, 2, 2, to: phone(5)) + accept(14, "21"),
  ])
  received = concat([
    worded_receipt("id:26 done date:2612312359 stat:DELIVRD"),
    worded_receipt("id:27 done date:2701010009 stat:DELIVRD"),
    worded_receipt("id:28 done date:2701010002 stat:DELIVRD"),
    worded_receipt("id:28 done date:2701010000 stat:ENROUTE"),
    worded_receipt("id:29 done date:2701071200 stat:DELIVRD"),
    worded_receipt("id:30 done date:2701071200 stat:UNDELIV err:034"),
    worded_receipt("id:31 done date:2701071200 stat:DELIVRD"),
    worded_receipt("id:32 done date:2702281200 stat:DELIVRD"),
    worded_receipt("id:33 done date:2702291200 stat:DELIVRD"),
  ])
  expected = """
    BANK,2348030000001,mtn,delivered,2,2,4,2027-01-01 00:02,
    BANK,2348030000002,mtn,unsent,2,0,2,,
    BANK,2348030000003,mtn,failed,3,2,3,,UNDELIV 034
    BANK,2348030000004,mtn,incomplete,2,1,2,,
    BANK,2348030000005,mtn,delivered,2,2,2,,
    """
  expect_statement([sent, received], expected)
}

test "each way of numbering segments has its own references" with scenarios {
  session = concat([
    segment(1, 1, 2) + accept(1, "11"),
    wire.long_segment(2, 1, 2) + accept(2, "12"),
    wire.sar_segment(3, 1, 2) + accept(3, "13"),
    wire.sar_segment(4, 2, 2) + accept(4, "14"),
    wire.long_segment(5, 2, 2) + accept(5, "15"),
    [1, 2, 3, 4, 5].flat_map(
      n => worded_receipt("id:{16 + n} done date:270107120{n} stat:DELIVRD")
    ),
  ])
  expected = """
    BANK,2348031234567,mtn,incomplete,2,1,1,,
    BANK,2348031234567,mtn,delivered,2,2,2,2027-01-07 12:05,
    BANK,2348031234567,mtn,delivered,2,2,2,2027-01-07 12:04,
    """
  expect_statement([session], expected)
}

// The lines for a plan's texts, given each from its status on. A plan's identifiers are glo's.
fn planned(rows: [Str]) -> Text { rows.map(row => "BANK,{wire.phone},glo,{row}").join("\n") }

test "a text that stops at a refusal doesn't spoil the others" with scenarios {
  (whole, rejected) = ("delivered,2,2,2,,", "failed,2,0,1,,rejected 0x14")
  (sessions, expected) = each(
    (plans.sessions("A1 A2 B1# C1 C2"), planned([whole, rejected, whole])),
    (plans.sessions("B1# A1 A2 C1 C2"), planned([rejected, whole, whole])),
    (plans.sessions("A1 A2 C1 C2 | B1#"), planned([whole, whole, rejected])),
    (plans.sessions("A1 A2 B1! C1 C2"), planned([whole, "unsent,2,0,1,,", whole])),
    (
      plans.sessions("A1 A2! | B1! C1 C2 C3", total: 3),
      planned(["incomplete,3,1,2,,", "unsent,3,0,1,,", "delivered,3,3,3,,"]),
    ),
  )
  expect_statement(sessions, expected, carrier: "glo")
}

test "sendings that stop, and find no whole one, each keep their own line" with scenarios {
  stopped = "failed,3,1,2,,rejected 0x14"
  expected = planned([stopped, stopped, "delivered,3,3,3,,"])
  expect_statement(plans.sessions("A1 A2# A1 A2# B1 B2 B3", total: 3), expected, carrier: "glo")
}

test "a text that's retried whole is one line, and doesn't spoil the others" with scenarios {
  (plan, other) = each(
    ("A1 A2# A1 A2 B1 B2", "delivered,2,2,2,,"),
    ("A1 A2? | B1 B2x A1 A2", "failed,2,2,2,,UNDELIV"),
  )
  expect_statement(plans.sessions(plan), planned(["delivered,2,2,4,,", other]), carrier: "glo")
}

test "sendings that join each other go on to the one that was accepted in full" with scenarios {
  expected = planned(["delivered,2,2,6,,", "failed,2,2,2,,UNDELIV"])
  expect_statement(plans.sessions("A1 A2# B1 B2x | A1 A2! | A1 A2"), expected, carrier: "glo")
}

test "a refused repeat doesn't merge whole sendings" with scenarios {
  expected = planned(["failed,2,2,3,,rejected 0x14", "failed,2,2,2,,UNDELIV"])
  expect_statement(plans.sessions("A1x A2 | A1 A2x | A1#"), expected, carrier: "glo")
}

test "a segment that could belong to either of two texts tangles them" with scenarios {
  expect_statement(plans.sessions("A1 T2# B1 T2"), planned(["unresolved,2,2,4,,"]), carrier: "glo")
}

test "a repeated opening and the rest of a stopped sending aren't a text" with scenarios {
  expected = planned(["unresolved,2,2,5,,"])
  expect_statement(plans.sessions("A1 A2 B1# A1 B2"), expected, carrier: "glo")
}

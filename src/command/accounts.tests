// Which lines are each customer's, and their totals.
import server/scenarios { CommandResult, read_file, write_file }
import ../main { expect_statement, heading, phone, refused, run_on, with_tool }
import ../wire { accept, reject, segment, submit, throttle, worded_receipt }

pub fn mixed_sends() -> List<u8> {
  concat([
    submit(1, to: phone(1)) + accept(1, "1A"),
    submit(2, "Sale", phone(2), "SHOP") + accept(2, "1B"),
    submit(3, to: phone(3), sender: "ACME") + accept(3, "1C"),
    submit(4, to: phone(4)) + reject(4),
    submit(5, to: phone(5), sender: "bank") + accept(5, "1D"),
    submit(6, "Win", phone(6), "PROMO") + throttle(6),
    submit(7, to: phone(7)) + accept(7, "1E"),
  ])
}

pub fn mixed_receipts() -> List<u8> {
  concat([
    worded_receipt("id:26 submit date:2701071159 done date:2701071205 stat:DELIVRD err:000"),
    worded_receipt("id:27 done date:2701071206 stat:DELIVRD err:000"),
    worded_receipt("id:28 done date:2701071207 stat:UNDELIV err:001"),
  ])
}

pub const acme_lines = """
  BANK,2348030000001,mtn,delivered,1,1,1,2027-01-07 12:05,
  ACME,2348030000003,mtn,failed,1,1,1,,UNDELIV 001
  BANK,2348030000004,mtn,failed,1,0,1,,rejected 0x0b
  BANK,2348030000007,mtn,pending,1,1,1,,
  """

pub const mixed_totals = """
  customer,texts,delivered,pending,incomplete,unresolved,failed,unsent,accepted
  acme,4,1,1,0,0,2,0,3
  idle-1,0,0,0,0,0,0,0,0
  shop,1,1,0,0,0,0,0,1
  (PROMO),1,0,0,0,0,0,1,0
  (bank),1,0,1,0,0,0,0,1
  """

test "a statement has just its customer's texts" with scenarios {
  expect_statement([mixed_sends(), mixed_receipts()], acme_lines)
}

test "the totals have every customer, and each sender without one" with scenarios {
  with_tool(() => {
    expect run_on([mixed_sends(), mixed_receipts()], "--customers c.json")
      == CommandResult { stdout: "{mixed_totals}\n" }
  })
}

test "a bad customers file exits with 2, and the message has the name or sender" with scenarios {
  (source, message) = each(
    (
      `{"acme": ["BANK"], "shop": ["SHOP", "BANK"]}`,
      `the sender "BANK" belongs to both acme and shop`,
    ),
    (
      `{"../acme": ["BANK"]}`,
      `"../acme" can't be a customer's name, which has only lowercase letters, digits and hyphens`,
    ),
    (`{"acme": ["*"]}`, `acme has an entry that's just "*", which would fit every sender`),
    (
      `{"acme": ["BANK*"], "shop": ["BANKSY"]}`,
      `the sender "BANKSY" belongs to both acme and shop`,
    ),
    (`{"acme": ["ZED*"], "shop": ["ZED*"]}`, `the sender "ZED*" belongs to both acme and shop`),
    (`{"acme": "BANK"}`, `acme: must be a list`),
    (`{"acme": ["A"], "acme": ["B"]}`, `acme: appears twice`),
  )
  with_tool(() => {
    write_file("c.json", source)
    expect run_on([mixed_sends()], "--customers c.json {each("", "--save out")}")
      == refused("c.json: {message}")
    expect read_file("out/acme.csv") is none and read_file("acme.csv") is none
  })
}

fn similar_sends() -> List<u8> {
  concat([
    submit(1, to: phone(1), sender: "BANKNG") + accept(1, "1A"),
    submit(2, to: phone(2), sender: "BANK") + accept(2, "1B"),
    submit(3, to: phone(3), sender: "SHOP") + accept(3, "1C"),
    submit(4, to: phone(4), sender: "BANK-OTP") + accept(4, "1D"),
    submit(5, to: phone(5), sender: "bank") + accept(5, "1E"),
    submit(6, to: phone(6), sender: "MYBANK") + throttle(6),
    submit(7, to: phone(7), sender: "BAN") + accept(7, "1F"),
    submit(8, to: phone(8), sender: "SHOP2") + reject(8),
  ])
}

fn similar_receipts() -> List<u8> {
  concat([
    worded_receipt("id:27 done date:2701071205 stat:DELIVRD err:000"),
    worded_receipt("id:28 done date:2701071205 stat:DELIVRD err:000"),
    worded_receipt("id:29 done date:2701071205 stat:UNDELIV err:001"),
  ])
}

const starred_lines = """
  BANKNG,2348030000001,mtn,pending,1,1,1,,
  BANK,2348030000002,mtn,delivered,1,1,1,2027-01-07 12:05,
  BANK-OTP,2348030000004,mtn,failed,1,1,1,,UNDELIV 001
  """

test "a statement has each text that a star fits, once, in order and as it was sent"
    with scenarios {
  source = each(`{"acme": ["BANK*"], "shop": ["SHOP"]}`, `{"acme": ["BANK-*", "BANK", "BANK*"]}`)
  expect_statement([similar_sends(), similar_receipts()], starred_lines, source)
}

test "senders that a star fits are totaled and saved as their customer's" with scenarios {
  expected = """
    customer,texts,delivered,pending,incomplete,unresolved,failed,unsent,accepted
    acme,3,1,1,0,0,1,0,3
    idle,0,0,0,0,0,0,0,0
    shop,1,1,0,0,0,0,0,1
    (BAN),1,0,1,0,0,0,0,1
    (MYBANK),1,0,0,0,0,0,1,0
    (SHOP2),1,0,0,0,0,1,0,0
    (bank),1,0,1,0,0,0,0,1
    """
  with_tool(() => {
    write_file("c.json", `{"shop": ["SHOP"], "acme": ["BANK*"], "idle": ["ZED*"]}`)
    expect run_on([similar_sends(), similar_receipts()], "--customers c.json --save out")
      == CommandResult { stdout: "{expected}\n" }
    expect read_file("out/acme.csv") == "{heading}{starred_lines}\n"
  })
}

test "a text is billed once, however many of its customer's entries fit it" with scenarios {
  source = `{"acme": ["BANK*", "BANK", "BANK-*", "BANK*", "MYBANK"], "shop": ["SHOP*"]}`
  expected = """
    customer,texts,delivered,pending,incomplete,unresolved,failed,unsent,accepted
    acme,4,1,1,0,0,1,1,3
    shop,2,1,0,0,0,1,0,1
    (BAN),1,0,1,0,0,0,0,1
    (bank),1,0,1,0,0,0,0,1
    """
  with_tool(() => {
    write_file("c.json", source)
    expect run_on([similar_sends(), similar_receipts()], "--customers c.json")
      == CommandResult { stdout: "{expected}\n" }
  })
}

test "only an entry's last character is special" with scenarios {
  session = concat([
    submit(1, to: phone(1), sender: "A*B") + accept(1, "1"),
    submit(2, to: phone(2), sender: "AXB") + accept(2, "2"),
    submit(3, to: phone(3), sender: "A*BC") + accept(3, "3"),
    submit(4, to: phone(4), sender: "C*") + accept(4, "4"),
    submit(5, to: phone(5), sender: "C*1") + accept(5, "5"),
    submit(6, to: phone(6), sender: "CD") + accept(6, "6"),
  ])
  expected = """
    A*B,2348030000001,mtn,pending,1,1,1,,
    C*,2348030000004,mtn,pending,1,1,1,,
    C*1,2348030000005,mtn,pending,1,1,1,,
    """
  expect_statement([session], expected, `{"acme": ["A*B", "C**"]}`)
}

test "senders that one star fits don't share retries or segments" with scenarios {
  session = concat([
    submit(1, to: phone(1), sender: "BANK1") + throttle(1),
    submit(2, to: phone(1), sender: "BANK2") + accept(2, "1A"),
    segment(3, 1, 2, "one", to: phone(2), sender: "BANK1") + accept(3, "1B"),
    segment(4, 2, 2, "two", to: phone(2), sender: "BANK2") + accept(4, "1C"),
    worded_receipt("id:26 done date:2701071205 stat:DELIVRD err:000"),
    worded_receipt("id:27 done date:2701071205 stat:DELIVRD err:000"),
    worded_receipt("id:28 done date:2701071205 stat:DELIVRD err:000"),
  ])
  expected = """
    BANK1,2348030000001,mtn,unsent,1,0,1,,
    BANK2,2348030000001,mtn,delivered,1,1,1,2027-01-07 12:05,
    BANK1,2348030000002,mtn,incomplete,2,1,1,,
    BANK2,2348030000002,mtn,incomplete,2,1,1,,
    """
  expect_statement([session], expected, `{"acme": ["BANK*"]}`)
}

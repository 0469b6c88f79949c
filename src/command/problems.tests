// Damaged, doubtful and copied input, which is listed and gives exit code 1.
import server/scenarios { CommandResult, run_command, write_file }
import ../main { heading, phone, run_on, with_tool }
import ../wire { accept, deliver, receipt, receipted_id, submit, worded_receipt }

test "damage is reported with what could be read, and exits with 1" with scenarios {
  with_tool(() => {
    write_file("cut", receipt("16") + submit(3)[..30])
    run = run_command("-p p.json -c mtn sent cut")
    expect run.exit_code == 1
    expect run.stderr == "receipt-matcher: the sessions have 1 problem, listed in the report\n"
    expect run.stdout.contains("delivered") and run.stdout.contains("the file ends inside this PDU")
  })
}

test "a text that only reads like a receipt is a problem, and isn't credited" with scenarios {
  session = concat([
    submit(1) + accept(1, "1A"),
    deliver(1, "id:26 stat:DELIVRD"),
    deliver(2, "my id:26 stat:DELIVRD"),
    deliver(3, "id:26 stat:DELIVRD", receipted_id("1A")),
  ])
  expected = """
    Messages
      pending     mtn  BANK -> 2348031234567
        1/1 pending  a@0 seq 1 id 1A

    Problems
      a@93  this deliver_sm reads like a receipt, but isn't marked as one
      a@270  this deliver_sm reads like a receipt, but isn't marked as one

    1 message: 0 delivered, 1 pending, 0 incomplete, 0 unresolved, 0 failed
    """
  with_tool(() => {
    expect run_on([session]) == CommandResult {
      exit_code: 1,
      stdout: "{expected}\n",
      stderr: "receipt-matcher: the sessions have 2 problems, listed in the report\n",
    }
  })
}

test "another customer's text can dispute a receipt, and problems exit with 1" with scenarios {
  session = concat([
    submit(1, to: phone(1), sender: `A,"B"`) + accept(1, "1A"),
    submit(2, "Sale", phone(2), "SHOP") + accept(2, "1A"),
    worded_receipt("id:26 done date:2701071205 stat:DELIVRD"),
    [0, 0, 0],
  ])
  with_tool(() => {
    write_file("c.json", `{"acme": ["A,\"B\""], "shop": ["SHOP"]}`)
    expect run_on([session], "--customers c.json --statement acme") == CommandResult {
      exit_code: 1,
      stdout: "{heading}\"A,\"\"B\"\"\",2348030000001,mtn,unresolved,1,1,1,,\n",
      stderr: "receipt-matcher: the sessions have 1 problem, listed in the report\n",
    }
  })
}

test "a copy of a session is a problem, and isn't billed again" with scenarios {
  session = submit(1, to: phone(1)) + accept(1, "1A") + worded_receipt("id:26 stat:DELIVRD")
  sent_again = submit(1, to: phone(1)) + accept(1, "1B") + worded_receipt("id:27 stat:DELIVRD")
  expected = """
    BANK,2348030000001,mtn,unresolved,1,1,1,,
    BANK,2348030000001,mtn,delivered,1,1,1,,
    """
  with_tool(() => {
    expect run_on([session, session, sent_again], "--customers c.json --statement acme")
      == CommandResult {
        exit_code: 1,
        stdout: "{heading}{expected}\n",
        stderr: "receipt-matcher: the sessions have 1 problem, listed in the report\n",
      }
  })
}

test "the report says where each copy's first is, and credits a receipt to neither" with scenarios {
  sent = submit(1, "Hi", phone(1)) + accept(1, "1A")
  expected = """
    Messages
      unresolved  mtn  BANK -> 2348030000001
        1/1 ambiguous  a@0 seq 1 id 1A

    Unmatched receipts
      mtn  b@90 id 26 stat DELIVRD  unresolved, since it fits both a@0 and a@90

    Problems
      a@90  this submit_sm looks like a copy of the one at a@0
      a@180  0x00000099 isn't an SMPP 3.4 command
      b@0  this submit_sm looks like a copy of the one at a@0

    1 message: 0 delivered, 0 pending, 0 incomplete, 1 unresolved, 0 failed
    """
  with_tool(() => {
    run = run_on([sent + sent + wire.pdu(0x99, 2), sent + worded_receipt("id:26 stat:DELIVRD")])
    expect run.exit_code == 1 and run.stdout == "{expected}\n"
  })
}

test "copies and other problems are listed by file, and then by position" with scenarios {
  sent = submit(1, to: phone(1))
  first = concat([sent + accept(1, "1A"), sent + accept(1, "1A"), wire.pdu(0x77, 2)])
  second = sent + accept(1, "001a") + submit(2)[..30]
  expected = """
    Messages
      pending     mtn  BANK -> 2348030000001
        1/1 pending  a@0 seq 1 id 1A

    Problems
      a@93  this submit_sm looks like a copy of the one at a@0
      a@186  0x00000077 isn't an SMPP 3.4 command
      b@0  this submit_sm looks like a copy of the one at a@0
      b@95  the file ends inside this PDU

    1 message: 0 delivered, 1 pending, 0 incomplete, 0 unresolved, 0 failed
    """
  with_tool(() => {
    expect run_on([first, second]) == CommandResult {
      exit_code: 1,
      stdout: "{expected}\n",
      stderr: "receipt-matcher: the sessions have 4 problems, listed in the report\n",
    }
  })
}

import ./samples { of_pdus }
import ./wire { accept, reject, submit, throttle, worded_receipt }

fn accounts_of(customers_json: Str, pdus: [List<u8>]) -> Accounts {
  accounts(customers.parse(customers_json), lines.of(of_pdus(pdus)))
}

// The lines after the heading.
fn body(text: Str) -> List<Text> { text.lines()[1..].map(line => "{line}") }

test "a statement with no texts has its heading" {
  expect accounts_of(`{"acme": []}`, [submit(1)]).statement("acme")
    == "sender,recipient,carrier,status,segments,accepted,attempts,done,reason\n"
}

fn recipient_as_shown(to: Str) -> Text {
  [line] = body(accounts_of(`{"acme": ["BANK"]}`, [submit(1, to: to)]).statement("acme"))
    else panic("there's one text")
  line.trim_prefix("BANK,").trim_suffix(",glo,unresolved,1,0,1,,")
}

test recipient_as_shown {
  "1,2"            => `"1,2"`
  `1"2`            => `"1""2"`
  " 1; '2' "       => " 1; '2' "
  "+234"           => "+234"
  ""               => ""
  "1\r\n\t\u{1b}2" => "1\u{fffd}\u{fffd}\u{fffd}\u{fffd}2"
}

test "a reason is quoted and made safe too" {
  failed = worded_receipt("id:1 stat:UNDELIV err:0,\u{1b}1")
  found = accounts_of(`{"acme": ["BANK"]}`, [submit(1, to: "1"), accept(1, "1"), failed])
  expect body(found.statement("acme")) == ["BANK,1,glo,failed,1,1,1,,\"UNDELIV 0,\u{fffd}1\""]
}

test "senders with no customer come last, sorted as they were sent" {
  senders = ["A B", "a", "A\u{2}", "A", "", "A\u{1}", "A,"]
  refused = senders.map(sender => submit(1, sender: sender) + throttle(1))
  accepted = submit(2, "Other", sender: "A\u{2}") + accept(2, "2")
  expect body(accounts_of(`{"b": [], "a": []}`, refused + [accepted]).totals()) == [
    "a,0,0,0,0,0,0,0,0",
    "b,0,0,0,0,0,0,0,0",
    "(),1,0,0,0,0,0,1,0",
    "(A),1,0,0,0,0,0,1,0",
    "(A\u{fffd}),1,0,0,0,0,0,1,0",
    "(A\u{fffd}),2,0,1,0,0,0,1,1",
    "(A B),1,0,0,0,0,0,1,0",
    `"(A,)",1,0,0,0,0,0,1,0`,
    "(a),1,0,0,0,0,0,1,0",
  ]
}

test "a sender's bytes are Latin-1" {
  var sent = submit(1, to: "1", sender: "CAF?")
  sent[sent.find('?') else panic("it's in the sender")] = 0xc9
  expect body(accounts_of(`{"acme": ["CAFÉ"]}`, [sent, reject(1)]).statement("acme"))
    == ["CAFÉ,1,glo,failed,1,0,1,,rejected 0x0b"]
}

// These tests, and those in command/, run the real main on a simulated machine. This file has their
// helpers, and the tests of the command line.
import server/scenarios { CommandResult, read_file, run_command, start_command, write_file }
import ./wire { accept, bind, receipt, submit }

const profiles_json = `
  {
    "mtn": {"reply": "hex", "receipt": "decimal"},
    "glo": {"reply": "decimal", "receipt": "decimal"}
  }
  `

const customers_json = `{"shop": ["SHOP"], "acme": ["BANK", "ACME"], "idle-1": []}`

pub const heading = "sender,recipient,carrier,status,segments,accepted,attempts,done,reason\n"

pub fn phone(number: Int) -> Text { "234803000000{number}" }

pub fn with_tool(scene: fn()) {
  scenarios.run(main, autostart: false, files: [("p.json", profiles_json)], () => {
    write_file("c.json", customers_json)
    write_file("sent", concat([bind(), submit(2), accept(2, "10")]))
    write_file("received", bind() + receipt("16"))
    scene()
  })
}

// Runs the tool on one carrier's sessions, which it names a, b, c and so on.
pub fn run_on(sessions: [List<u8>], options: Str = "", carrier: Str = "mtn") -> CommandResult {
  names = List.filled_by(sessions.size, at => "{Char(u8('a' + at))}")
  for at, session in sessions { write_file(names[at], session) }
  run_command("{options} -p p.json -c {carrier} {names.join(" ")}")
}

// Expects these lines in acme's statement, after the heading.
pub fn expect_statement(
  sessions: [List<u8>],
  expected: Str,
  customers_file: Str = customers_json,
  carrier: Str = "mtn",
) {
  with_tool(() => {
    write_file("c.json", customers_file)
    expect run_on(sessions, "--customers c.json --statement acme", carrier)
      == CommandResult { stdout: "{heading}{expected}\n" }
  })
}

pub fn refused(message: Str) -> CommandResult {
  CommandResult { exit_code: 2, stderr: "receipt-matcher: {message}\n" }
}

test "a mistake in the command line prints no report, and exits with 2" with scenarios {
  with_tool(() => {
    write_file("bad.json", `{"mtn": {"reply": "hex", "receipt": "text"}}`)
    expect run_command("-p p.json -c mtn x") == refused(`"x": no such file or folder`)
    expect run_command("-p p.json -c nine sent")
      == refused("there's no profile for the carrier nine")
    expect run_command("-p p.json -c mt sent") == refused("there's no profile for the carrier mt")
    expect run_command("-p p.json sent") == refused("sent needs a --carrier before it")
    expect run_command("-p p.json -c mtn sent ./sent") == refused("./sent is given twice")
    expect run_command("-p p.json -c mtn")
      == refused("expected --carrier NAME, and then that carrier's session files")
    expect run_command("-p bad.json -c mtn sent")
      == refused(`bad.json: mtn: can't mix text with decimal or hex`)
  })
}

test "options that don't fit the customers exit with 2" with scenarios {
  (options, message) = each(
    ("--statement acme", "--statement acme needs --customers"),
    ("--customers c.json --json", "--customers can't be used with --json"),
    ("--customers c.json --statement Acme", "there's no customer Acme in c.json"),
    ("--customers c.json --statement PROMO", "there's no customer PROMO in c.json"),
    ("--save out", "--save needs --customers"),
    ("--customers c.json --save out --json", "--customers can't be used with --json"),
    ("--customers c.json --save out --statement x", "there's no customer x in c.json"),
    ("--customers c.json --save out -c mtn x", `"x": no such file or folder`),
    ("--customers x", `"x": no such file or folder`),
  )
  with_tool(() => {
    expect run_on([submit(1, sender: "PROMO") + submit(2)], options) == refused(message)
    expect read_file("out/acme.csv") is none
  })
}

test "a reader that goes away ends the tool with 141" with scenarios {
  with_tool(() => {
    process = start_command("-p p.json -c mtn sent")
    process.close_output()
    expect process.wait_for_exit(1m) == 141
  })
}

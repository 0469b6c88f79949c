// These tests run the real main on a simulated machine.
import server/scenarios { CommandResult, run_command, start_command, write_file }
import ./wire { accept, bind, receipt, submit }

const profiles_json = `
  {
    "mtn": {"reply": "hex", "receipt": "decimal"},
    "glo": {"reply": "decimal", "receipt": "decimal"}
  }
  `

fn with_tool(scene: fn()) {
  scenarios.run(main, autostart: false, files: [("p.json", profiles_json)], () => {
    write_file("sent", concat([bind(), submit(2), accept(2, "10")]))
    write_file("received", bind() + receipt("16"))
    scene()
  })
}

test "a text is followed from one connection to another" with scenarios {
  message = `{"kind":"message","status":"delivered","carrier":"mtn","sender":"BANK",`
    + `"recipient":"2348031234567","segment_count":1,"missing_segments":[],"tangled":false,`
    + `"submissions":[{"segment":1,"outcome":"delivered","at":{"file":"sent","offset":34},`
    + `"sequence":2,"id":"10","receipts":[{"at":{"file":"received","offset":34},`
    + `"id":"16","state":"DELIVRD","error":"000"}]}]}`
  with_tool(() => {
    expect run_command("-p p.json -c mtn received sent") == CommandResult { stdout: "{message}\n" }
  })
}

test "a receipt never finds another carrier's text" with scenarios {
  with_tool(() => {
    report = run_command("-p p.json -c mtn sent -c glo received").stdout
    expect report.contains(`"status":"pending"`) and report.contains(`"reason":"no_submission"`)
  })
}

test "damage is reported with what could be read, and exits with 1" with scenarios {
  with_tool(() => {
    write_file("cut", receipt("16") + submit(3)[..30])
    run = run_command("-p p.json -c mtn sent cut")
    expect run.exit_code == 1
    expect run.stderr == "receipt-matcher: the sessions have 1 problem, listed in the report\n"
    expect run.stdout.contains("delivered") and run.stdout.contains("the file ends inside this PDU")
  })
}

fn refused(message: Str) -> CommandResult {
  CommandResult { exit_code: 2, stderr: "receipt-matcher: {message}\n" }
}

test "a mistake in the command line prints no report, and exits with 2" with scenarios {
  with_tool(() => {
    write_file("bad.json", `{"mtn": {"reply": "hex", "receipt": "text"}}`)
    expect run_command("-p p.json -c mtn x") == refused(`"x": no such file or folder`)
    expect run_command("-p p.json -c nine sent")
      == refused("there's no profile for the carrier nine")
    expect run_command("-p p.json sent") == refused("sent needs a --carrier before it")
    expect run_command("-p p.json -c mtn sent ./sent") == refused("./sent is given twice")
    expect run_command("-p p.json -c mtn")
      == refused("expected --carrier NAME, and then that carrier's session files")
    expect run_command("-p bad.json -c mtn sent")
      == refused(`bad.json: mtn: can't mix text with decimal or hex`)
  })
}

test "a reader that goes away ends the tool with 141" with scenarios {
  with_tool(() => {
    process = start_command("-p p.json -c mtn sent")
    process.close_output()
    expect process.wait_for_exit(1m) == 141
  })
}

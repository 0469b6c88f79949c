// What --save writes, and what it leaves if it can't finish.
import server/scenarios { CommandResult, read_file, run_command, write_file }
import ./accounts { acme_lines, mixed_receipts, mixed_sends, mixed_totals }
import ../main { heading, run_on, with_tool }

test "--save writes each customer's statement just as it's printed" with scenarios {
  with_tool(() => {
    expect run_on([mixed_sends(), mixed_receipts()], "--customers c.json --save out")
      == CommandResult { stdout: "{mixed_totals}\n" }
    expect read_file("out/acme.csv") == "{heading}{acme_lines}\n"
    expect read_file("out/idle-1.csv") == heading

    printed = run_command("--customers c.json --statement shop -p p.json -c mtn a b").stdout
    expect printed == "{heading}SHOP,2348030000002,mtn,delivered,1,1,1,2027-01-07 12:06,\n"
    expect read_file("out/shop.csv") == printed
  })
}

test "--save replaces every statement, even beside --statement or a problem" with scenarios {
  with_tool(() => {
    write_file("out/acme.csv", "old")
    write_file("out/former.csv", "old")
    options = "--customers c.json --save out --statement idle-1"
    run = run_on([mixed_sends(), mixed_receipts() + [0]], options)
    expect run.exit_code == 1 and run.stdout == heading
    expect read_file("out/acme.csv") == "{heading}{acme_lines}\n"
    expect read_file("out/former.csv") == "old"
  })
}

test "a statement that can't be saved exits with 3" with scenarios {
  with_tool(() => {
    if each(true, false) { write_file("out", "") } else { write_file("out/shop.csv/inside", "") }
    run = run_on([mixed_sends()], "--customers c.json --save out")
    expect run.exit_code == 3 and run.stdout == ""
    expect run.stderr.starts_with(`receipt-matcher: the statements weren't all saved: "out`)
  })
}

test "a statement is replaced whole or not at all, whatever fails" with scenarios {
  with_tool(() => {
    write_file("c.json", `{"acme": ["BANK"]}`)
    write_file("out/acme.csv", "old")
    scenarios.check_all_or_nothing("--customers c.json --save out -p p.json -c mtn sent received")
  })
}

test "two runs that save at once leave one's statement whole" with scenarios {
  with_tool(() => {
    write_file("c.json", `{"acme": ["BANK"]}`)
    command = "--customers c.json --save out -p p.json -c mtn sent"
    scenarios.check_concurrent(command, "{command} received")
  })
}

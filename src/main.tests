// These tests run the real main on a simulated machine.
import server/scenarios { CommandResult, run_command, write_file }
import ./wire

test "the PDUs of a session are counted" with scenarios {
  scenarios.run(main, autostart: false, () => {
    write_file("a", wire.enquire_link(1) + wire.enquire_link(2))
    expect run_command("a") == CommandResult { stdout: "2\n" }
    expect run_command("x").exit_code == 2
  })
}

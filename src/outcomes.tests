import ./samples { of_pdus }
import ./wire { accept, receipt, reject, submit, throttle }

fn outcomes_of(pdus: [List<u8>]) -> List<Outcome> {
  seen = of_pdus(pdus)
  settle(seen.submissions, seen.receipts).outcomes
}

fn after_receipts(states: Str) -> Outcome {
  outcomes_of([submit(1) + accept(1, "7")] + states.words().map(state => receipt("7", state)))[0]
}

test after_receipts {
  ""                        => :pending
  "ENROUTE ACCEPTD"         => :pending
  "ENROUTE DELIVRD"         => :delivered
  "DELIVRD ENROUTE"         => :delivered
  "DELIVRD DELIVRD"         => :delivered
  "UNKNOWN DELIVRD"         => :delivered
  "UNDELIV ACCEPTD"         => :failed
  "UNDELIV EXPIRED"         => :failed
  "UNKNOWN ENROUTE"         => :unknown
  "UNDELIV DELIVRD"         => :conflicting
  "DELIVRD UNDELIV DELIVRD" => :conflicting
}

test "without a receipt, the reply decides" {
  pdus = [submit(1), submit(2), submit(3), submit(4), throttle(1), reject(2), accept(3, "x")]
  expect outcomes_of(pdus) == [:throttled, :rejected, :unusable_id, :unanswered]
}

test "a receipt that fits several submissions is credited to none" {
  pdus = [submit(1), submit(2), submit(3), accept(1, "7"), accept(2, "7"), accept(3, "7")]
  expect outcomes_of(pdus + [receipt("7")]) == [:ambiguous, :ambiguous, :ambiguous]
}

test "a receipt that came before a text was sent isn't that text's" {
  expect outcomes_of([receipt("7"), submit(1), accept(1, "7")]) == [:pending]
  expect outcomes_of([receipt("7", "EXPIRED"), submit(1), accept(1, "7"), receipt("7")])
    == [:delivered]
}

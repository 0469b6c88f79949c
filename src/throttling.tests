import ./samples { of_files, of_pdus }
import ./wire { accept, bind, segment, submit, throttle }

fn resubmitted(pdus: [List<u8>]) -> List<Bool> {
  attempts(of_pdus(pdus).submissions).map(attempt => attempt.is_resubmitted)
}

fn resubmitted_in(files: [List<u8>]) -> List<Bool> {
  attempts(of_files(files).submissions).map(attempt => attempt.is_resubmitted)
}

test "the same words to the same phone count as a resubmission" {
  refused = submit(1) + throttle(1)
  taken = submit(2) + accept(2, "7")
  expect resubmitted([refused, refused, taken]) == [true, true]
  expect resubmitted([refused, bind(), taken]) == [true]
  expect resubmitted_in([taken, refused]) == [true]
}

test "an earlier send, another throttled one or another text doesn't count" {
  refused = submit(1) + throttle(1)
  expect resubmitted([submit(2), accept(2, "7"), refused, refused]) == [false, false]
  expect resubmitted([refused, each(submit(2, "Other"), submit(2, to: "234"))]) == [false]
  expect resubmitted([segment(1, 1, 2), throttle(1), segment(2, 2, 2)]) == [false]
}

test "a segment from another sender, or of another text, isn't a resubmission" {
  other = each(segment(2, 1, 2, sender: "SHOP"), segment(2, 1, 2, reference: 10))
  expect resubmitted([segment(1, 1, 2), throttle(1), other]) == [false]
}

test "a send in another file counts, even beside an earlier one in this" {
  refused = submit(1) + throttle(1)
  taken = submit(2) + accept(2, "7")
  again = submit(2) + accept(2, "8")
  expect resubmitted_in([again, taken + refused]) == [true]
  expect resubmitted_in([taken + refused, again]) == [true]
  expect resubmitted([taken, refused, bind(), again]) == [true]
}

test "a damaged submission that's throttled isn't an attempt" {
  expect resubmitted([wire.pdu(4, 1, "short"), throttle(1)]) == []
}

test "a send before a reconnection isn't a resubmission of an attempt after it" {
  expect resubmitted([submit(2), accept(2, "7"), bind(), submit(1), throttle(1)]) == [false]
}

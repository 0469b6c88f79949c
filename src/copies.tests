import ./samples { Session, of_files, of_sessions }
import ./traffic { Traffic }
import ./wire { accept, reject, segment, submit, throttle }

// How many of the submissions are still attempts at a text.
fn Traffic.attempts(self) -> Int { @submissions.count(each => each.content is not none) }

test "an identifier is the same however it's spelled, or if it's unusable and written alike" {
  (first, second) = each(("7", "7"), ("7", "007"), ("x", "x"), ("", ""))
  expect of_files([submit(1) + accept(1, first), submit(1) + accept(1, second)]).attempts() == 1
}

test "a send that differs in any way isn't a copy" {
  other = each(
    segment(2, 1, 2) + accept(2, "26"),
    segment(1, 1, 2, sender: "SHOP") + accept(1, "26"),
    segment(1, 1, 2, to: "08031234567") + accept(1, "26"),
    segment(1, 2, 2) + accept(1, "26"),
    segment(1, 1, 2, "Other") + accept(1, "26"),
    segment(1, 1, 2) + accept(1, "27"),
    segment(1, 1, 2) + accept(1, "1a"),
  )
  expect of_files([segment(1, 1, 2) + accept(1, "26"), other]).attempts() == 2
  expect of_files([submit(1) + accept(1, "x"), submit(1) + accept(1, "y")]).attempts() == 2
}

test "a send on another carrier isn't a copy" {
  bytes = submit(1) + accept(1, each("1", "x"))
  seen = of_sessions([Session { carrier: "glo", bytes }, Session { carrier: "mtn", bytes }])
  expect seen.attempts() == 2
}

test "only a send that was accepted is a copy, or has one" {
  untaken = submit(1) + each(throttle(1), reject(1), List<u8>())
  seen = of_files([untaken, untaken, submit(1) + accept(1, "7"), untaken])
  expect seen.attempts() == 4 and seen.problems == []
}

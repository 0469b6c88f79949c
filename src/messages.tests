import ./samples { of_pdus }
import ./wire { accept, receipt, reject, segment, submit, throttle }

fn statuses(pdus: [List<u8>]) -> List<Status> {
  seen = of_pdus(pdus)
  follow(seen.submissions, seen.receipts).messages.map(message => message.status)
}

// Each word of `fates` says what happens to one segment of a text.
fn multipart(fates: Str) -> List<Status> {
  var pdus = List<List<u8>>()
  for at, fate in fates.words().list() {
    if fate == "unsent" { continue }
    number = u8(at + 1)
    pdus.push(segment(number, number, u8(fates.words().count())))
    pdus.push(match fate {
      "throttled" => throttle(number)
      "rejected" => reject(number)
      "unanswered" => []
      else => accept(number, "{number}") + receipt("{number}", fate)
    })
  }

  statuses(pdus)
}

test multipart {
  "DELIVRD DELIVRD DELIVRD"    => [:delivered]
  "DELIVRD ENROUTE DELIVRD"    => [:pending]
  "DELIVRD DELIVRD unsent"     => [:incomplete]
  "throttled ENROUTE DELIVRD"  => [:incomplete]
  "DELIVRD unanswered unsent"  => [:unresolved]
  "DELIVRD UNKNOWN DELIVRD"    => [:unresolved]
  "DELIVRD DELIVRD EXPIRED"    => [:failed]
  "UNKNOWN rejected unsent"    => [:failed]
  "throttled throttled unsent" => []
}

test "two receipts for one segment don't stand in for another's" {
  first = segment(1, 1, 2) + accept(1, "1") + receipt("1")
  expect statuses([first, receipt("1"), segment(2, 2, 2), accept(2, "2")]) == [:pending]
  expect statuses([first, segment(2, 1, 2), accept(2, "2"), receipt("2")]) == [:incomplete]
}

test "a segment that's refused and sent again can still arrive" {
  first = segment(1, 1, 2) + accept(1, "1") + receipt("1")
  refusal = each(throttle(2), reject(2))
  retry = segment(3, 2, 2) + accept(3, "3")
  expect statuses([first, segment(2, 2, 2), refusal, retry]) == [:pending]
  expect statuses([first, segment(2, 2, 2), refusal, retry, receipt("3")]) == [:delivered]
}

fn attempt(sequence: u32, fate: Str) -> List<u8> {
  segment(sequence, 2, 2) + match fate {
    "rejected" => reject(sequence)
    "unanswered" => []
    else => accept(sequence, "{sequence}") + receipt("{sequence}", fate)
  }
}

// The status of a text whose first segment arrived, and whose second was sent twice.
fn sent_twice(one: Str, other: Str) -> List<Status> {
  first = segment(1, 1, 2) + accept(1, "1") + receipt("1")
  found = statuses([first, attempt(2, one), attempt(3, other)])
  expect statuses([first, attempt(2, other), attempt(3, one)]) == found
  found
}

test sent_twice {
  "EXPIRED", "rejected"    => [:failed]
  "EXPIRED", "UNKNOWN"     => [:unresolved]
  "rejected", "unanswered" => [:unresolved]
  "EXPIRED", "ENROUTE"     => [:pending]
  "unanswered", "ENROUTE"  => [:pending]
  "EXPIRED", "DELIVRD"     => [:delivered]
  "UNKNOWN", "DELIVRD"     => [:delivered]
  "ENROUTE", "DELIVRD"     => [:delivered]
}

test "halves of two texts don't make a delivered one" {
  pdus = [
    segment(1, 1, 2, "A") + accept(1, "1") + receipt("1"),
    segment(2, 1, 2, "B") + throttle(2),
    segment(3, 2, 2, "B") + accept(3, "3") + receipt("3"),
  ]
  expect statuses(pdus) == [:unresolved]
}

test "a plain text has its one submission's status" {
  pdus = [submit(1), submit(2), submit(3), accept(1, "7"), accept(2, "8"), reject(3), receipt("8")]
  expect statuses(pdus) == [:pending, :delivered, :failed]
}

fn sent(sequence: u32, number: u8, words: Str, state: Str) -> List<u8> {
  segment(sequence, number, 2, words)
    + accept(sequence, "{sequence}")
    + receipt("{sequence}", state)
}

test "a first segment that's lost and sent again can still arrive" {
  pdus = [sent(1, 1, "A", "EXPIRED"), sent(2, 2, "A", "DELIVRD"), sent(3, 1, "A", "DELIVRD")]
  expect statuses(pdus) == [:delivered]
}

test "segments of two lost texts that are sent again don't make a delivered one" {
  lost = [
    sent(1, 1, "A", "EXPIRED") + sent(2, 2, "A", "EXPIRED"),
    sent(3, 1, "B", "EXPIRED") + sent(4, 2, "B", "EXPIRED"),
  ]
  again = [wire.bind(), sent(5, 1, "A", "DELIVRD"), sent(6, 2, "B", "DELIVRD")]
  expect statuses(lost[..] + again) == [:unresolved]
}

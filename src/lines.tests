import time
import ./samples { Session, of_files, of_pdus, of_sessions }
import ./wire { accept, receipt, reject, segment, submit, throttle, worded_receipt }

fn only_line(pdus: [List<u8>]) -> Line {
  [found] = of(of_pdus(pdus)) else panic("there's one text")
  found
}

// Each line's fate, accepted segments and attempts.
fn outline(pdus: [List<u8>]) -> List<(Fate, Int, Int)> {
  of(of_pdus(pdus)).map(each => (each.fate, Int(each.accepted), each.group.attempts.size))
}

test "a segment is billed once, however often it went" {
  first = concat([segment(1, 1, 2), throttle(1), segment(2, 1, 2), accept(2, "2")])
  again = concat([segment(3, 1, 2), accept(3, "3"), segment(4, 2, 2), reject(4)])
  expect outline([first, again]) == [(:sent(:failed), 1, 4)]
}

test "a text that was only ever throttled is unsent, even if it's tangled" {
  expect outline([submit(1), throttle(1), submit(2), throttle(2)]) == [(:unsent, 0, 2)]
  first = segment(1, 1, 2) + throttle(1)
  expect outline([first, each(segment(2, 2, 2), segment(2, 1, 2)), throttle(2)])
    == [(:unsent, 0, 2)]

  other = segment(2, 1, 2, "Other") + throttle(2)
  expect outline([first, other]) == [(:unsent, 0, 1), (:unsent, 0, 1)]
  expect outline([segment(3, 2, 2), throttle(3), first, other]) == [(:unsent, 0, 3)]
}

test "throttled attempts go to their own text, among those that share a reference" {
  a = concat([segment(1, 1, 2, "A"), throttle(1), segment(2, 2, 2, "A"), throttle(2)])
  b = concat([segment(3, 1, 2, "B"), accept(3, "3"), segment(4, 2, 2, "B"), throttle(4)])
  expect outline([a, b]) == [(:unsent, 0, 2), (:sent(:incomplete), 1, 2)]
}

test "tangled texts are one line, and each segment number is billed once" {
  firsts = concat([segment(1, 1, 2, "A"), accept(1, "1"), segment(2, 1, 2, "B"), accept(2, "2")])
  seconds = concat([segment(3, 2, 2, "A"), accept(3, "3"), segment(4, 2, 2, "B"), accept(4, "4")])
  expect outline([firsts, seconds]) == [(:sent(:unresolved), 2, 4)]
}

test "sends whose replies can't be told apart aren't billed" {
  expect outline([submit(1), submit(1), accept(1, "1"), accept(1, "2")])
    == [(:sent(:unresolved), 0, 1), (:sent(:unresolved), 0, 1)]
}

test "a throttled attempt gives its line's place in the order" {
  start = concat([segment(1, 1, 2), throttle(1), submit(2), accept(2, "2")])
  expect of(of_pdus([start, segment(3, 1, 2)])).map(each => each.group.attempts) == [[0, 2], [1]]
}

test "a refused send doesn't join a retry on another carrier" {
  seen = of_sessions([
    Session { carrier: "glo", bytes: submit(1) + reject(1) },
    Session { carrier: "mtn", bytes: submit(1) + accept(1, "1") },
  ])
  expect of(seen).map(each => (each.carrier, each.fate))
    == [("glo", :sent(:failed)), ("mtn", :sent(:pending))]
}

fn dated(id: Int, minute: Str, state: Str = "DELIVRD") -> List<u8> {
  worded_receipt("id:{id} done date:27010712{minute} stat:{state}")
}

test "a text is done when its last segment first arrived" {
  sent = concat([segment(1, 1, 2), accept(1, "1"), segment(2, 2, 2), accept(2, "2")])
  first = concat([dated(1, "09"), dated(1, "xx"), dated(1, "05"), dated(1, "01", "ENROUTE")])
  expect only_line([sent, first, dated(2, "03")]).done == time.parse("2027-01-07T12:05:00Z")
  expect only_line([sent, first, dated(2, "07")]).done == time.parse("2027-01-07T12:07:00Z")

  undated = only_line([sent, first, dated(2, "60")])
  expect undated.fate == :sent(:delivered) and undated.done is none
}

test "a text that isn't delivered has no time, whatever its receipts say" {
  found = only_line([submit(1), accept(1, "1"), dated(1, "05"), dated(1, "06", "UNDELIV")])
  expect found.fate == :sent(:unresolved) and found.done is none and found.reason is none
}

test "the reason is from the lowest segment that failed, and not one that was made good" {
  third = concat([segment(1, 3, 3), reject(1)])
  first = concat([segment(2, 1, 3), reject(2), segment(3, 1, 3), accept(3, "3")])
  second = concat([segment(4, 2, 3), reject(4), segment(5, 2, 3), accept(5, "5")])
  receipts = concat([receipt("5", "ENROUTE"), receipt("5", "EXPIRED"), receipt("5", "UNDELIV")])
  expect only_line([third, first, second, segment(6, 2, 3), throttle(6), receipts]).reason
    == "EXPIRED 000"
}

test "the last attempt goes by the order of the files" {
  lost = concat([submit(1), accept(1, "1"), receipt("1", "UNDELIV")])
  refused = submit(1) + reject(1)
  expect of(of_files([refused, lost])).map(each => each.reason) == ["UNDELIV 000"]
  expect of(of_files([lost, refused])).map(each => each.reason) == ["rejected 0x0b"]
}

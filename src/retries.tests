import ./plans
import ./samples { of_pdus }
import ./wire { accept, reject, sar_segment, segment, submit, throttle }

// Returns the positions of each text's attempts. plans.tests has the notation.
fn joined(plan: Str) -> List<List<Size>> {
  one_part_texts(plans.submissions_of(plan, total: 1)).map(text => text.attempts).sorted()
}

test joined {
  "A1! A1# A1? A1"      => [[0, 1, 2, 3]]
  "A1 A1"               => [[0], [1]]
  "A1# B1"              => [[0], [1]]
  "A1# A1 A1# A1"       => [[0, 1], [2, 3]]
  "A1 A1# A1!"          => [[0], [1, 2]]
  "A1# | A1? | A1!"     => [[0, 1, 2]]
  "A1 A1 | A1#"         => [[0, 2], [1]]
  "A1 | A1# A1"         => [[0], [1, 2]]
  "A1 | A1 A1# | A1"    => [[0, 2], [1], [3]]
  "A1 A1# | A1 A1 | A1" => [[0], [1, 2], [3], [4]]
  "A1 A1# | A1#"        => [[0, 2], [1]]
}

fn attempts_in(pdus: [List<u8>]) -> List<List<Size>> {
  one_part_texts(of_pdus(pdus).submissions).map(text => text.attempts)
}

test "a send from another sender, or to another phone, isn't a retry" {
  other = each(submit(2, sender: "SHOP"), submit(2, to: "08031234567"))
  expect attempts_in([submit(1), reject(1), other, accept(2, "7")]) == [[0], [1]]
}

test "sends whose replies can't be told apart are joined to nothing" {
  contested = concat([submit(2), submit(2), accept(2, "7"), reject(2)])
  expect attempts_in([submit(1), reject(1), contested, submit(3), accept(3, "8")])
    == [[0, 3], [1], [2]]
}

test "segment 1 of 1 is a one-part send, and segment 1 of 2 isn't" {
  expect attempts_in([segment(1, 1, 1), throttle(1), segment(2, 1, 1), accept(2, "7")]) == [[0, 1]]
  expect attempts_in([submit(1), reject(1), sar_segment(2, 1, 1), accept(2, "7")]) == [[0, 1]]
  expect attempts_in([submit(1), reject(1), sar_segment(2, 1, 2), accept(2, "7")]) == [[0]]
}

test "a damaged submission isn't an attempt" {
  expect attempts_in([wire.pdu(4, 1, "short"), reject(1)]) == []
}

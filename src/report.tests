import ./samples { entries_of, of_files, of_pdus }
import ./wire { accept, receipt, reject, segment, submit, throttle }

fn entries(pdus: [List<u8>]) -> List<Entry> { entries_of(of_pdus(pdus)) }

fn reasons(pdus: [List<u8>]) -> List<Reason> {
  entries(pdus).filter_map(entry => if entry is :unmatched_receipt(it) { it.reason } else { none })
}

test "a message lists its segments in order, with their receipts" {
  pdus = [segment(1, 3, 3), segment(2, 1, 3), reject(1), accept(2, "7"), receipt("07")]
  [:message(message)] = entries(pdus) else panic("there's just one entry")
  expect message.status == :failed and message.missing_segments == [2]
  expect message.submissions.map(each => (each.segment, each.outcome, each.id, each.command_status))
    == [(1, :delivered, "7", none), (3, :rejected, none, 0x0b)]
  expect message.submissions[0].receipts.map(each => (each.id, each.state)) == [("07", "DELIVRD")]
}

test "a throttled attempt is listed apart from its retry" {
  expect entries([submit(1), throttle(1), submit(2), accept(2, "7")])
    is [:message(_), :throttled(_)]
}

test "an unmatched receipt says why" {
  twice = [submit(1), accept(1, "7"), submit(2), accept(2, "7"), receipt("7")]
  expect reasons(twice) == [:ambiguous]
  expect reasons([receipt("7"), receipt("7f")]) == [:no_submission, :unusable_id]
  expect reasons([accept(1, "7"), receipt("7")]) == [:submission_not_read]
  expect reasons([wire.pdu(4, 1, "short"), accept(1, "7"), receipt("7")]) == [:submission_not_read]
  expect reasons([receipt("7"), accept(1, "7")]) == [:submission_not_read]
  expect reasons([receipt("7"), wire.bind(), submit(1), accept(1, "7")]) == [:too_early]
}

test "an ambiguous receipt says where each of its submissions is" {
  files = [submit(1) + accept(1, "7"), receipt("7"), submit(2) + accept(2, "7")]
  [_, _, :unmatched_receipt(it)] =
    entries_of(of_files(files)) else panic("there are two messages and a receipt")
  expect it.receipt.at == Location { file: "file1", offset: 0 }
  expect it.fits == [Location { file: "file0", offset: 0 }, Location { file: "file2", offset: 0 }]
}

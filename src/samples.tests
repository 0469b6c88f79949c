// Builds traffic for tests, from sessions with one carrier whose identifiers are all decimal.
import ./contents
import ./lines
import ./profiles
import ./report { Entry }
import ./traffic { Traffic }

pub fn of_files(files: [List<u8>]) -> Traffic {
  carriers = profiles.parse(`{"glo": {"reply": "decimal", "receipt": "decimal"}}`)
  var seen = Traffic {}
  for at, bytes in files { seen.add_file("file{at}", carriers[0], bytes) }
  seen.set_copies_aside()
  seen
}

pub fn of_pdus(pdus: [List<u8>]) -> Traffic { of_files([pdus.flat_map(pdu => pdu)]) }

pub fn entries_of(seen: Traffic) -> List<Entry> {
  listed = contents.of(seen)
  listed.rows.map(row => report.entry(listed, row))
}

pub fn bill_of(files: [List<u8>]) -> Int { lines.of(of_files(files)).sum(line => line.accepted) }

// Builds traffic for tests, from sessions with one carrier whose identifiers are all decimal.
import ./profiles
import ./traffic { Traffic }

pub fn of_files(files: [List<u8>]) -> Traffic {
  carriers = profiles.parse(`{"glo": {"reply": "decimal", "receipt": "decimal"}}`)
  var seen = Traffic {}
  for at, bytes in files { seen.add_file("file{at}", carriers[0], bytes) }
  seen
}

pub fn of_pdus(pdus: [List<u8>]) -> Traffic { of_files([pdus.flat_map(pdu => pdu)]) }

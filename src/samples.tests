// Builds traffic for tests, as the command does.
import ./outline
import ./lines
import ./profiles
import ./report { Entry }
import ./traffic { Traffic }

const decimal_profiles = `
  {
    "glo": {"reply": "decimal", "receipt": "decimal"},
    "mtn": {"reply": "decimal", "receipt": "decimal"}
  }
  `

// A file's bytes, and the name of its carrier.
pub data Session { carrier: Text, bytes: List<u8> }

pub fn of_sessions(sessions: [Session], profiles_json: Str = decimal_profiles) -> Traffic {
  carriers = profiles.parse(profiles_json)
  var seen = Traffic {}
  for at, session in sessions {
    carrier = carriers.first_where(each => each.name == session.carrier)
      else panic("{session.carrier} has no profile")
    seen.add_file("file{at}", carrier, session.bytes)
  }

  seen.finish()
  seen
}

// All of these files are glo's, whose identifiers are decimal.
pub fn of_files(files: [List<u8>]) -> Traffic {
  of_sessions(files.map(bytes => Session { carrier: "glo", bytes }))
}

pub fn of_pdus(pdus: [List<u8>]) -> Traffic { of_files([pdus.flat_map(pdu => pdu)]) }

pub fn entries_of(seen: Traffic) -> List<Entry> {
  listed = outline.of(seen)
  listed.rows.map(row => report.entry(listed, row))
}

pub fn bill_of(files: [List<u8>]) -> Int { lines.of(of_files(files)).sum(line => line.accepted) }

// What the bytes of a session file say, for claims. It's written from SMPP 3.4, and shares no code
// and no command table with the decoder that it judges.

spec fn word_at(bytes: [u8], at: Int) -> Int {
  if at < 0 or at + 4 > bytes.size { return 0 }
  ((Int(bytes[at]) * 256 + bytes[at + 1]) * 256 + bytes[at + 2]) * 256 + bytes[at + 3]
}

// These are the fields of the header that begins at `at`.
pub spec fn length_at(bytes: [u8], at: Int) -> Int { word_at(bytes, at) }
pub spec fn command_at(bytes: [u8], at: Int) -> Int { word_at(bytes, at + 4) }
pub spec fn status_at(bytes: [u8], at: Int) -> Int { word_at(bytes, at + 8) }
pub spec fn sequence_at(bytes: [u8], at: Int) -> Int { word_at(bytes, at + 12) }

pub spec fn is_whole(bytes: [u8], at: Int) -> Bool {
  0 <= at and 16 <= length_at(bytes, at) <= bytes.size - at
}

// Where the length prefixes stop, starting at `from`. In a whole file, that's its end.
pub spec fn end_of_pdus(bytes: [u8], from: Int) -> Int {
  decreases bytes.size - from

  if is_whole(bytes, from) { end_of_pdus(bytes, from + length_at(bytes, from)) } else { from }
}

// The length prefixes lead from `from` to a whole PDU at `at`.
pub spec fn leads_to_pdu(bytes: [u8], from: Int, at: Int) -> Bool {
  decreases bytes.size - from
  claim if result { from <= at < bytes.size }

  is_whole(bytes, from) and (from == at or leads_to_pdu(bytes, from + length_at(bytes, from), at))
}

pub spec fn body_at(bytes: [u8], at: Int) -> [u8] {
  if is_whole(bytes, at) { bytes[at + 16..at + length_at(bytes, at)] } else { [] }
}

// This is a bind_receiver, a bind_transmitter, a bind_transceiver or an unbind_resp.
pub spec fn begins_connection(command: Int) -> Bool {
  command == 0x01 or command == 0x02 or command == 0x09 or command == 0x8000_0006
}

// The length prefixes lead from `from` to `to`, and no new connection begins on the way.
pub spec fn stays_connected(bytes: [u8], from: Int, to: Int) -> Bool {
  decreases to - from

  if from >= to { return from == to }
  is_whole(bytes, from)
    and not begins_connection(command_at(bytes, from))
    and stays_connected(bytes, from + length_at(bytes, from), to)
}

pub proof fn connection_goes_on(bytes: [u8], from: Int, to: Int) {
  require stays_connected(bytes, from, to)
  require is_whole(bytes, to) and not begins_connection(command_at(bytes, to))
  decreases to - from
  claim stays_connected(bytes, from, to + length_at(bytes, to))

  if from < to { connection_goes_on(bytes, from + length_at(bytes, from), to) }
}

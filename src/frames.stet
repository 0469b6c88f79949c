// Cuts a session's bytes into SMPP's protocol data units (PDUs), by their length prefixes.
import ./recording

const header_size = 16

// One PDU. `size` includes the header, so the next PDU starts that many bytes later.
pub data Frame { size: Int, command: u32, status: u32, sequence: u32, body: [u8] }

// SMPP has no marker between PDUs, so nothing after one of these faults can be found.
pub table Fault | message: Str {
  cut_short     | "the file ends inside this PDU"
  bad_length    | "this PDU's length is less than a header's, so the rest of the file is lost"
}

// `frame` is the PDU that begins at `at`.
pub spec fn is_at(frame: Frame, bytes: [u8], at: Int) -> Bool {
  recording.is_whole(bytes, at)
    and frame.size == recording.length_at(bytes, at)
    and frame.command == recording.command_at(bytes, at)
    and frame.status == recording.status_at(bytes, at)
    and frame.sequence == recording.sequence_at(bytes, at)
    and frame.body == bytes[at + 16..at + frame.size]
}

// Reads the PDU at the start of `bytes`.
pub fn first(bytes: [u8]) -> Frame {
  claim succeeds == recording.is_whole(bytes, 0)
  claim if succeeds { is_at(result, bytes, 0) }

  size = Int(bytes.be32(0) else fail Fault.cut_short)
  if size < header_size { fail Fault.bad_length }
  command = bytes.be32(4) else fail Fault.cut_short
  status = bytes.be32(8) else fail Fault.cut_short
  sequence = bytes.be32(12) else fail Fault.cut_short
  body = bytes.slice(header_size, size) else fail Fault.cut_short
  Frame { size, command, status, sequence, body }
}

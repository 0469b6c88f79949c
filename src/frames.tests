import ./wire

test "a PDU is read up to its length, whatever follows" (
  command: u32,
  status: u32,
  sequence: u32,
  body: List<u8>,
  rest: List<u8>,
) {
  bytes = wire.pdu(command, sequence, body, status) + rest
  expect first(bytes) == Frame { size: 16 + body.size, command, status, sequence, body }
}

test "a PDU that's cut anywhere is refused" {
  bytes = wire.pdu(4, 1, "body")
  expect first(bytes[..each(0..20)]) fails Fault.cut_short
}

test "a length can't be less than a header's or more than the file's" {
  expect first([0, 0, 0, each(0, 15)]) fails Fault.bad_length
  expect first(concat([[0xff; 4], [0; 12]])) fails Fault.cut_short
}

// Writes the PDUs that tests feed to the program. It shares no code with the decoder.

pub fn pdu(command: u32, sequence: u32, body: [u8] = [], status: u32 = 0) -> List<u8> {
  var bytes = List<u8>()
  for number in [u32(16 + body.size), command, status, sequence] { bytes.put_be32(number) }
  bytes.extend(body)
  bytes
}

pub fn enquire_link(sequence: u32) -> List<u8> { pdu(0x15, sequence) }

// Writes the PDUs that tests feed to the program. It shares no code with the decoder.

pub fn pdu(command: u32, sequence: u32, body: [u8] = [], status: u32 = 0) -> List<u8> {
  var bytes = List<u8>()
  for number in [u32(16 + body.size), command, status, sequence] { bytes.put_be32(number) }
  bytes.extend(body)
  bytes
}

pub fn enquire_link(sequence: u32) -> List<u8> { pdu(0x15, sequence) }

pub fn parameter(tag: u16, value: [u8]) -> List<u8> {
  concat([tag.be_bytes(), u16(value.size).be_bytes(), value])
}

// The body of a submit_sm or a deliver_sm.
pub fn short_message(
  source: Str,
  destination: Str,
  esm_class: u8,
  text: [u8],
  parameters: [u8] = [],
) -> List<u8> {
  var body = concat(["CMT", [0, 5, 0], source, [0, 1, 1], destination, [0, esm_class, 0, 0]])
  body.extend(concat([[0], "000002000000000R", [0], [1, 0, 0, 0], [u8(text.size)]]))
  concat([body, text, parameters])
}

// The body of a data_sm.
pub fn data_message(source: Str, destination: Str, esm_class: u8, parameters: [u8]) -> List<u8> {
  concat([[0, 1, 1], source, [0, 5, 0], destination, [0, esm_class, 0, 0], parameters])
}

// A receipt's text, as SMPP 3.4's appendix B has it.
pub fn receipt_text(id: Str, state: Str) -> Text {
  dates = "submit date:2701071200 done date:2701071201"
  "id:{id} sub:001 dlvrd:001 {dates} stat:{state} err:000 text:Hello"
}

pub const phone = "2348031234567"

// The command is 1 for a receiver, 2 for a transmitter and 9 for a transceiver.
pub fn bind(command: u32 = 9) -> List<u8> {
  pdu(command, 1, concat(["login", [0], "secret", [0, 0, 0x34, 0, 0, 0]]))
}

pub fn submit(
  sequence: u32,
  text: Str = "Hello",
  to: Str = phone,
  sender: Str = "BANK",
) -> List<u8> {
  pdu(4, sequence, short_message(sender, to, 0, text))
}

pub fn segment(
  sequence: u32,
  number: u8,
  total: u8,
  text: Str = "Hello",
  reference: u8 = 9,
  to: Str = phone,
  sender: Str = "BANK",
) -> List<u8> {
  pdu(4, sequence, short_message(sender, to, 0x40, concat([
    [5, 0, 3, reference, total, number],
    text,
  ])))
}

// This one's header has a 16-bit reference, which is 9 too.
pub fn long_segment(sequence: u32, number: u8, total: u8) -> List<u8> {
  header: List<u8> = [6, 8, 4, 0, 9, total, number]
  pdu(4, sequence, short_message("BANK", phone, 0x40, concat([header, "Hello"])))
}

// This one's numbers are in SAR parameters, so its words are the same as a plain send's.
pub fn sar_segment(sequence: u32, number: u8, total: u8) -> List<u8> {
  numbers = parameter(0x020c, [0, 9]) + parameter(0x020e, [total]) + parameter(0x020f, [number])
  pdu(4, sequence, short_message("BANK", phone, 0, "Hello", numbers))
}

pub fn accept(sequence: u32, id: Str) -> List<u8> { pdu(0x8000_0004, sequence, concat([id, [0]])) }
pub fn throttle(sequence: u32) -> List<u8> { pdu(0x8000_0004, sequence, status: 0x58) }

pub fn reject(sequence: u32, status: u32 = 0x0b) -> List<u8> {
  pdu(0x8000_0004, sequence, status: status)
}

pub fn nack(sequence: u32, status: u32) -> List<u8> { pdu(0x8000_0000, sequence, status: status) }

// A receipt and our reply to it.
pub fn receipt(
  id: Str,
  state: Str = "DELIVRD",
  source: Str = phone,
  destination: Str = "BANK",
) -> List<u8> {
  pdu(5, 1, short_message(source, destination, 4, receipt_text(id, state)))
    + pdu(0x8000_0005, 1, [0])
}

pub fn receipted_id(id: Str) -> List<u8> { parameter(0x001e, concat([id, [0]])) }
pub fn message_state(code: u8) -> List<u8> { parameter(0x0427, [code]) }

// A deliver_sm, without our reply.
pub fn deliver(
  sequence: u32,
  text: [u8],
  parameters: [u8] = [],
  esm_class: u8 = 0,
  source: Str = phone,
) -> List<u8> {
  pdu(5, sequence, short_message(source, "BANK", esm_class, text, parameters))
}

// A receipt in a data_sm, without our reply.
pub fn data_receipt(
  sequence: u32,
  id: Str,
  state: Str = "DELIVRD",
  source: Str = phone,
) -> List<u8> {
  pdu(0x0103, sequence, data_message(source, "BANK", 4, parameter(0x0424, receipt_text(id, state))))
}

// A receipt with just this text, and no address.
pub fn worded_receipt(text: Str) -> List<u8> { deliver(1, text, esm_class: 4, source: "") }

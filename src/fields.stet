// Reads the body that submit_sm and deliver_sm share (SMPP 3.4, sections 4.4.1 and 4.6.1), and the
// shorter one of data_sm (section 4.7.1).
import cursor

const message_payload_tag = 0x0424

pub data Fields {
  source: [u8],
  destination: [u8],
  esm_class: u8,
  user_data: [u8],
  parameters: List<Parameter>,
}

// An optional parameter, which SMPP also calls a TLV.
pub data Parameter { tag: u16, value: [u8] }

pub fn Fields.parameter(self, tag: u16) -> [u8]? { find(@parameters, tag) }

pub fn of_short_message(body: [u8]) -> Fields {
  var reader = cursor.new(body)
  _service_type = reader.bytes_until(0)
  source = read_address(edit reader)
  destination = read_address(edit reader)
  esm_class = reader.u8()
  _protocol_and_priority = reader.bytes(2)
  _schedule = reader.bytes_until(0)
  _validity = reader.bytes_until(0)
  _flags_and_coding = reader.bytes(4)
  short_message = reader.bytes(Int(reader.u8()))
  parameters = read_parameters(edit reader)
  user_data = if short_message.is_empty() { payload(parameters) } else { short_message }
  Fields { source, destination, esm_class, user_data, parameters }
}

pub fn of_data_message(body: [u8]) -> Fields {
  var reader = cursor.new(body)
  _service_type = reader.bytes_until(0)
  source = read_address(edit reader)
  destination = read_address(edit reader)
  esm_class = reader.u8()
  _flags_and_coding = reader.bytes(2)
  parameters = read_parameters(edit reader)
  Fields { source, destination, esm_class, user_data: payload(parameters), parameters }
}

// Reads each byte as one character, so that different bytes never become the same text.
pub fn latin1(bytes: [u8]) -> Text {
  var text = ""
  for byte in bytes { text.push_char(Char(byte)) }
  text
}

// Reads a reply's message_id, or the receipted_message_id that repeats it.
pub fn identifier_in(bytes: [u8]) -> Text { latin1(bytes.cut(0).0.trim()) }

fn read_address(edit reader: cursor.Cursor) -> [u8] {
  _type_and_plan = reader.bytes(2)
  reader.bytes_until(0)
}

fn read_parameters(edit reader: cursor.Cursor) -> List<Parameter> {
  var parameters = List<Parameter>()
  while not reader.is_at_end() {
    tag = reader.be16()
    parameters.push(Parameter { tag, value: reader.bytes(Int(reader.be16())) })
  }

  parameters
}

fn find(parameters: [Parameter], tag: u16) -> [u8]? {
  parameters.first_where(parameter => parameter.tag == tag)?.value
}

fn payload(parameters: [Parameter]) -> [u8] { find(parameters, message_payload_tag) else [] }

// Finds which segment of a multipart text a submission is, from its user data header (3GPP TS
// 23.040, sections 9.2.3.24.1 and 9.2.3.24.8) or from SMPP's SAR parameters.
import cursor
import ./fields { Fields }

const has_header_bit: u8 = 0x40
const short_reference_element = 0x00
const long_reference_element = 0x08
const sar_reference_tag = 0x020c
const sar_total_tag = 0x020e
const sar_number_tag = 0x020f

// Each scheme numbers its references by itself.
pub type Scheme = short_header | long_header | sar
pub data Reference { scheme: Scheme, value: u16 }

pub data Part { reference: Reference, number: u8, total: u8 } where 1 <= number <= total

pub data InvalidPart {}

// Returns none for a text that isn't multipart. It fails if the numbers make no sense, since a
// segment that passed for a whole text could be reported as delivered.
pub fn of(message: Fields) -> Part? {
  if (message.esm_class & has_header_bit) != 0 and in_header(message.user_data) is some(found) {
    return found
  }

  in_parameters(message)
}

fn in_header(user_data: [u8]) -> Part? {
  var whole = cursor.new(user_data)
  var header = cursor.new(whole.bytes(Int(whole.u8())))
  var found: Part? = none  // If there are two, a phone uses the last.
  while not header.is_at_end() {
    element = header.u8()
    value = header.bytes(Int(header.u8()))
    if element == short_reference_element {
      [reference, total, number] = value else fail InvalidPart {}
      found = numbered(Reference { scheme: :short_header, value: reference }, number, total)
    } else if element == long_reference_element {
      [high, low, total, number] = value else fail InvalidPart {}
      found = numbered(Reference { scheme: :long_header, value: join(high, low) }, number, total)
    }
  }

  found
}

fn in_parameters(message: Fields) -> Part? {
  match (
    message.parameter(sar_reference_tag),
    message.parameter(sar_number_tag),
    message.parameter(sar_total_tag),
  ) {
    (none, none, none) => none
    (some([high, low]), some([number]), some([total])) =>
      numbered(Reference { scheme: :sar, value: join(high, low) }, number, total)
    else => fail InvalidPart {}
  }
}

fn numbered(reference: Reference, number: u8, total: u8) -> Part {
  if not 1 <= number <= total { fail InvalidPart {} }
  Part { reference, number, total }
}

fn join(high: u8, low: u8) -> u16 { u16(high) * 256 + low }

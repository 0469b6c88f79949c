// Tells phones apart by their addresses, which carriers respell: 08030000001 is +2348030000001.

const significant_digits = 9

// Two addresses are the same phone exactly when these are equal.
pub data Phone { last_digits: u32 }

// Returns none for an address that isn't a phone number, such as a name, a short code, or one
// that's blank or masked.
pub fn of(address: [u8]) -> Phone? {
  digits = address.strip_prefix("+") else address
  if digits.size < significant_digits or not digits.all(byte => byte.is_digit()) { return none }
  number = digits.last_items(significant_digits).parse_digits(10) else panic("nine digits fit")
  Phone { last_digits: u32(number) }
}

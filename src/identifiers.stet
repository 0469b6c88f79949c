// Brings a carrier's identifiers into one spelling, so that they can be compared.
import big
import json { Json }

// How a carrier writes an identifier. `text` is for those that aren't numbers, such as UUIDs.
pub type Notation = decimal | hex | text
pub Notation is Json

// Two identifiers name the same submission exactly when their keys are equal.
pub data Key { carrier: Int, spelling: Text }

// SMPP allows an identifier 64 characters, and 64 hexadecimal digits need 78 decimal ones.
const max_digits = 78

// Returns none if `written` isn't an identifier in this notation. The notation is never guessed,
// since 10 is a valid identifier in both bases.
pub fn key(carrier: Int, notation: Notation, written: Str) -> Key? {
  if written.is_empty() { return none }
  spelling: Text = match notation {
    :decimal => try in_hex(written, 10)
    :hex => try in_hex(written.strip_prefix("0x") else written.strip_prefix("0X") else written, 16)
    :text => written
  }

  Key { carrier, spelling }
}

fn in_hex(digits: Str, radix: Int) -> Text? {
  require 2 <= radix <= 36

  number = try big.Nat.parse_radix(digits, radix, max_digits)
  number.to_radix(16)
}

fn spelling(notation: Notation, written: Str) -> Text? { key(0, notation, written)?.spelling }

test spelling {
  :hex, "00FF"                     => "ff"
  :hex, "0xfF"                     => "ff"
  :hex, "0XFF"                     => "ff"
  :hex, "10"                       => "10"
  :hex, "000"                      => "0"
  :decimal, "0000000255"           => "ff"
  :decimal, "10"                   => "a"
  :decimal, "18446744073709551616" => "10000000000000000"
  :text, "00Ab-1"                  => "00Ab-1"
  :decimal, "ff"                   => none
  :decimal, "0x10"                 => none
  :decimal, "+1"                   => none
  :decimal, "1_0"                  => none
  :hex, "0x"                       => none
  :hex, "fg"                       => none
  :hex, ""                         => none
  :text, ""                        => none
}

test "a decimal and a hexadecimal identifier agree just when their numbers do" (a: u32, b: u32) {
  expect key(0, :decimal, "{a}") == key(0, :hex, Int(a).hex(10).upper_ascii())
  expect (key(0, :decimal, "{a}") == key(0, :hex, Int(b).hex(1))) == (a == b)
}

test "the longest identifier is read in both bases" {
  largest = "115792089237316195423570985008687907853269984665640564039457584007913129639935"
  expect spelling(:decimal, largest) == "f".repeat(64)
  expect spelling(:hex, "F".repeat(64)) == "f".repeat(64)
  expect spelling(:decimal, "9".repeat(79)) is none
}

test "two carriers never share a key" { expect key(0, :hex, "1") != key(1, :hex, "1") }

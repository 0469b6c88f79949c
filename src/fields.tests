import ./wire

test "a short message's fields are read" {
  body = wire.short_message("BANK", "2348031234567", 3, "Hello", wire.parameter(0x0204, [0, 7]))
  fields = of_short_message(body)
  expect fields.source == "BANK".bytes and fields.destination == "2348031234567".bytes
  expect fields.esm_class == 3 and fields.user_data == "Hello".bytes
  expect fields.parameter(0x0204) == [0, 7]
  expect fields.parameter(0x0205) is none
}

test "the text may be in message_payload" {
  payload = wire.parameter(0x0424, "Hello")
  expect of_short_message(wire.short_message("a", "b", 0, "", payload)).user_data == "Hello".bytes
  expect of_data_message(wire.data_message("a", "b", 0, payload)).user_data == "Hello".bytes
}

test "message_payload doesn't replace a text that's there" {
  body = wire.short_message("a", "b", 0, "Hello", wire.parameter(0x0424, "Other"))
  expect of_short_message(body).user_data == "Hello".bytes
}

test "a body that ends inside a field or a parameter is refused" {
  whole = wire.short_message("BANK", "234", 0, "Hello")
  expect of_short_message(whole[..each(0..whole.size)]) fails cursor.Error { .. }
  expect of_short_message(whole + [4, 0x24, 0, 2, 1]) fails cursor.Error { .. }
}

expect latin1([0x43, 0x61, 0x66, 0xe9]) == "Café"

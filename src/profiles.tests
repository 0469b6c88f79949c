test "each place that an identifier appears has its own notation" {
  source = `
    {
      "mtn": {"reply": "hex", "receipt": "decimal"},
      "glo": {"reply": "hex", "receipt": "decimal", "receipt_parameter": "decimal"}
    }
    `
  [mtn, glo] = parse(source) else panic("there are two profiles")
  expect mtn.name == "mtn" and glo.name == "glo"
  expect mtn.reply_key("10") is not none
  expect mtn.receipt_key("16") == mtn.reply_key("10")
  expect mtn.parameter_key("10") == mtn.reply_key("10")
  expect glo.parameter_key("16") == glo.reply_key("10")
  expect glo.reply_key("10") != mtn.reply_key("10")
}

test "a mistake in a profile is refused" {
  source = each(
    `{"a": {"reply": "hex"}}`,
    `{"a": {"reply": "hex", "receipt": "octal"}}`,
    `{"a": {"reply": "hex", "receipt": "text"}}`,
    `{"a": {"reply": "text", "receipt": "text", "receipt_parameter": "hex"}}`,
    `{"a": {"reply": "hex", "receipt": "hex", "receipt_paramter": "hex"}}`,
    `{"a": {"reply": "hex", "receipt": "hex"}, "a": {"reply": "hex", "receipt": "hex"}}`,
  )
  expect parse(source) fails json.Error { .. }
}

{
  "mtn": {"reply": "hex", "receipt": "decimal"},
  "glo": {"reply": "text", "receipt": "text"}
}

import ./profiles
import ./wire

fn receipt(text: Str, parameters: [u8] = [], esm_class: u8 = 4) -> Receipt {
  carriers = profiles.parse(`{"mtn": {"reply": "hex", "receipt": "decimal"}}`)
  body = wire.short_message("2348031234567", "BANK", esm_class, text, parameters)
  read(fields.of_short_message(body), carriers[0], Place { file: 0, offset: 0 })
}

fn Receipt.spellings(self) -> List<Text> { @keys.map(key => key.spelling) }

fn verdict_of(word: Str) -> Verdict { receipt(wire.receipt_text("1", word)).verdict }

test verdict_of {
  "DELIVRD"   => :success
  "Delivered" => :success
  "ENROUTE"   => :interim
  "ACCEPTD"   => :interim
  "SCHEDLD"   => :interim
  "SKIPPED"   => :failure
  "EXPIRED"   => :failure
  "DELETED"   => :failure
  "UNDELIV"   => :failure
  "REJECTD"   => :failure
  "FAILED"    => :failure
  "UNKNOWN"   => :unclear
  "DELIVRD2"  => :unclear
  ""          => :unclear
}

fn verdict_of_code(code: u8) -> Verdict { receipt("", wire.parameter(0x0427, [code])).verdict }

test verdict_of_code {
  0  => :interim
  1  => :interim
  2  => :success
  3  => :failure
  4  => :failure
  5  => :failure
  6  => :interim
  7  => :unclear
  8  => :failure
  9  => :failure
  10 => :unclear
}

test "the usual text is read" {
  found = receipt(wire.receipt_text("0000000255", "DELIVRD"))
  expect found.id == "0000000255" and found.spellings() == ["ff"]
  expect found.state == "DELIVRD" and found.error == "000"
}

test "the parameter's identifier is in the reply's notation" {
  id = wire.parameter(0x001e, concat(["FF", [0]]))
  expect receipt("", id).id == "FF" and receipt("", id).spellings() == ["ff"]
  expect receipt("id:255", id).spellings() == ["ff"]
  expect receipt("id:16", id).spellings() == ["10", "ff"]
  expect receipt("id:16", id).id == "16"
}

test "a profile can give the parameter a notation of its own" {
  carriers =
    profiles.parse(`{"a": {"reply": "hex", "receipt": "hex", "receipt_parameter": "decimal"}}`)
  body = wire.short_message("234", "BANK", 4, "", wire.parameter(0x001e, "16"))
  expect read(fields.of_short_message(body), carriers[0], Place { file: 0, offset: 0 }).spellings()
    == ["10"]
}

test "a field's label is matched whole and in any case, and its value ends at padding" {
  found = receipt("smscid:9 ID:1 Stat:DELIVRD\u{0}\u{0}")
  expect found.id == "1" and found.verdict == :success
}

test "the customer's own text can't pass for a field" {
  found = receipt("sub:001 Text:see id:1 stat:DELIVRD")
  expect found.id is none and found.verdict == :unclear
}

test "a receipt that contradicts itself is unclear" {
  found = receipt("id:1 stat:UNDELIV", wire.parameter(0x0427, [2]))
  expect found.verdict == :unclear and found.state == "DELIVRD/UNDELIV"
  expect receipt("id:1 stat:UNDELIV", wire.parameter(0x0427, [3])).verdict == :failure
}

test "an unfamiliar state is unclear, even beside one that says delivered" {
  worded = receipt("id:1 stat:NOTDELIV", wire.parameter(0x0427, [2]))
  expect worded.verdict == :unclear and worded.state == "DELIVRD/NOTDELIV"
  coded = receipt("id:1 stat:DELIVRD", wire.parameter(0x0427, [0x55]))
  expect coded.verdict == :unclear and coded.state == "0x55/DELIVRD"
  expect receipt("id:1 stat:DELIVRD", wire.parameter(0x0427, [0, 5])).verdict == :unclear
}

test "an empty field or parameter says nothing" {
  blanks = wire.parameter(0x0427, []) + wire.parameter(0x001e, [0])
  expect receipt("id:1 stat:DELIVRD", blanks).verdict == :success
  expect receipt("id: stat:", blanks).id is none
  expect receipt("id:1 stat:", wire.parameter(0x0427, [2])).verdict == :success
}

test "of a field that's given twice, the first with a value counts" {
  found = receipt("id: stat: err: id:1 stat:UNDELIV err:7 id:2 stat:DELIVRD err:8")
  expect found.id == "1" and found.state == "UNDELIV" and found.error == "7"
}

test "an intermediate notification is interim, whatever it says" {
  expect receipt("id:1 stat:{each("DELIVRD", "UNDELIV")}", esm_class: 0x20).verdict == :interim
}

test "of esm_class, only the type bits make a receipt" {
  kind = each(0..16)
  esm_class = u8(kind * 4 + each(0x00, 0x03, 0x40, 0x80))
  body = wire.short_message("234", "BANK", esm_class, "id:1 stat:DELIVRD")
  expect is_receipt(fields.of_short_message(body)) == (kind == 1 or kind == 8)
}

fn text_reads_like_one(text: Str) -> Bool {
  reads_like_one(fields.of_short_message(wire.short_message("234", "BANK", 0, text)))
}

test text_reads_like_one {
  "id:1 stat:DELIVRD"       => true
  "iD:STAT:"                => true
  "id:1 text:thermostat:on" => true
  " id:1 stat:DELIVRD"      => false
  "stat:DELIVRD id:1"       => false
  "id:1 stat DELIVRD"       => false
  "id 1 stat:DELIVRD"       => false
  ""                        => false
}

test "a text from a phone isn't a receipt" {
  body = wire.short_message("234", "BANK", each(0x00, 0x40, 0x08, 0x10), "id:1 stat:DELIVRD")
  expect not is_receipt(fields.of_short_message(body))
}

fn done_in(text: Str) -> Text {
  if receipt(text).done is some(moment) { "{moment}" } else { "none" }
}

test done_in {
  "submit date:2701071159 done date:2701071205" => "2027-01-07T12:05:00.000Z"
  "done date:2701071205 submit date:2701071159" => "2027-01-07T12:05:00.000Z"
  "Done Date:2701071205\u{0}padding"            => "2027-01-07T12:05:00.000Z"
  "submit date:2701071159"                      => "none"
  "done stat:DELIVRD submit date:2701071159"    => "none"
  "done done date:2701071205"                   => "2027-01-07T12:05:00.000Z"
  "done date: done date:2701071205"             => "none"
  "done date:x done date:2701071205"            => "none"
  "undone date:2701071205"                      => "none"
  "stat:DELIVRD Text:Hi done date:2701071205"   => "none"
}

fn done_at(digits: Str) -> Text { done_in("id:1 done date:{digits} stat:DELIVRD") }

test done_at {
  "270107120559"   => "2027-01-07T12:05:00.000Z"
  "0002290000"     => "2000-02-29T00:00:00.000Z"
  "9912312359"     => "2099-12-31T23:59:00.000Z"
  "2702291200"     => "none"
  "2713011200"     => "none"
  "2701001200"     => "none"
  "2701072400"     => "none"
  "2701071260"     => "none"
  "270107120560"   => "none"
  "2701071205xx"   => "none"
  "27010712055"    => "none"
  "+701071205"     => "none"
  "20270107120559" => "none"
  ""               => "none"
}

table Label   | written: Str   | value: Str {
  id          | "id:"          | "26"
  sub         | "sub:"         | "001"
  submit_date | "submit date:" | "2701071159"
  done_date   | "done date:"   | "2701071205"
  stat        | "stat:"        | "UNDELIV"
  err         | "err:"         | "034"
  vendor      | "smscid:"      | "9"
  text        | "text:"        | "DELIVRD"
}

type Gap = Int where 0 <= it <= 2
data Written { label: Label, gap: Gap, is_empty: Bool, is_upper: Bool }

test "each field is read as it was written, however it's spaced" (all: List<Written>) {
  written = all.group_by(field => field.label).values().map(repeats => repeats[0])
  found = receipt(
    written
      .map(field => {
        label = if field.is_upper { field.label.written.upper_ascii() } else { field.label.written }
        "{label}{" ".repeat(field.gap)}{if field.is_empty { "" } else { field.label.value }}"
      })
      .join(" ")
  )

  before_text = written[..written.find_where(field => field.label == :text) else written.size]
  given = before_text.filter(field => not field.is_empty).map(field => field.label)
  expect found.id == if given.has(:id) { "26" } else { none }
  expect found.state == if given.has(:stat) { "UNDELIV" } else { none }
  expect found.error == if given.has(:err) { "034" } else { none }
  expect found.done == if given.has(:done_date) { time.parse("2027-01-07T12:05:00Z") } else { none }
}

// Reads a delivery receipt, from its optional parameters and from the fields in its text.
import codec
import time
import ./fields { Fields, latin1 }
import ./identifiers { Key }
import ./phones { Phone }
import ./profiles { Carrier }
import ./receipt_text
import ./submissions { Place }

const receipted_message_id_tag = 0x001e
const message_state_tag = 0x0427

// The bits of esm_class that give a message's type, and the two types that are receipts.
const type_bits: u8 = 0x3c
const final_receipt_type: u8 = 0x04
const intermediate_type: u8 = 0x20

// What a receipt says about its text. `unclear` is neither good news nor bad, and promises no more.
pub type Verdict = interim | success | failure | unclear

table State     | code: u8 | word: Str | verdict: Verdict {
  scheduled     | 0        | "SCHEDLD" | :interim
  enroute       | 1        | "ENROUTE" | :interim
  delivered     | 2        | "DELIVRD" | :success
  expired       | 3        | "EXPIRED" | :failure
  deleted       | 4        | "DELETED" | :failure
  undeliverable | 5        | "UNDELIV" | :failure
  accepted      | 6        | "ACCEPTD" | :interim
  unknown       | 7        | "UNKNOWN" | :unclear
  rejected      | 8        | "REJECTD" | :failure
  skipped       | 9        | "SKIPPED" | :failure
}

pub data Receipt {
  place: Place,
  id: Text?,        // This is as the carrier wrote it.
  keys: List<Key>,  // The text and the parameter may each quote an identifier.
  source: Phone?,   // Each of these is none if the address isn't a phone number.
  destination: Phone?,
  state: Text?,
  error: Text?,
  verdict: Verdict,
  done: Moment?,  // This is by the carrier's clock, to the minute.
}

pub fn is_marked(message: Fields) -> Bool {
  kind = message.esm_class & type_bits
  kind == final_receipt_type or kind == intermediate_type
}

// Says whether a deliver_sm is a receipt. Some carriers give the parameters and leave it unmarked.
pub fn is_receipt(message: Fields) -> Bool {
  // No receipt is passed over, and the text, which anybody could have typed, has no say.
  spec id = fields.identifier_in(message.parameter(0x001e) else [])
  spec code = message.parameter(0x0427) else []
  claim result == ((message.esm_class & 0x3c) is 0x04 | 0x20 or (id.size > 0 and code.size > 0))

  is_marked(message) or (parameter_id(message) is not none and parameter_state(message) is not none)
}

pub fn reads_like_one(message: Fields) -> Bool {
  text = message.user_data
  text.first_items(3).equals_no_case_ascii("id:") and text.lower_ascii().contains("stat:")
}

// It's a final receipt that gives a state, and each state that it gives is "delivered".
spec fn says_delivered(message: Fields) -> Bool {
  code = message.parameter(0x0427) else []
  word = receipt_text.read(message.user_data).state
  (message.esm_class & 0x3c) != 0x20
    and (code.size > 0 or word is not none)
    and (code.size == 0 or code == [2])
    and if word is some(given) { means_delivered(latin1(given)) }
}

spec fn means_delivered(word: Str) -> Bool {
  word.equals_no_case_ascii("DELIVRD") or word.equals_no_case_ascii("delivered")
}

pub fn read(message: Fields, carrier: Carrier, place: Place) -> Receipt {
  claim (result.verdict == :success) == says_delivered(message)
  claim result.place == place and every key in result.keys { key.carrier == carrier.number }
  claim result.source == phones.of(message.source)
  claim result.destination == phones.of(message.destination)

  written = receipt_text.read(message.user_data)
  text_id = written.id.map(latin1)
  parameter_id = parameter_id(message)
  var keys = List<Key>()
  if text_id is some(id) and carrier.receipt_key(id) is some(key) { keys.push(key) }
  if parameter_id is some(id) and carrier.parameter_key(id) is some(key) { keys.push_unique(key) }

  (state, verdict) = judge(parameter_state(message), written.state.map(text_state))
  is_intermediate = (message.esm_class & type_bits) == intermediate_type
  Receipt {
    place,
    id: text_id else parameter_id,
    keys,
    source: phones.of(message.source),
    destination: phones.of(message.destination),
    state,
    error: written.error.map(latin1),
    verdict: if is_intermediate { :interim } else { verdict },
    done: if written.done is some(digits) { minute_of(digits) } else { none },
  }
}

// What one of a receipt's two state fields says.
data Reading { word: Text, verdict: Verdict }

// Returns the state to show and its verdict, given the message_state parameter and the `stat:`
// word.
fn judge(coded: Reading?, worded: Reading?) -> (Text?, Verdict) {
  match (coded, worded) {
    (some(a), some(b)) if a.verdict != b.verdict => ("{a.word}/{b.word}", :unclear)
    (some(reading), _) | (none, some(reading)) => (reading.word, reading.verdict)
    (none, none) => (none, :unclear)
  }
}

fn text_state(written: [u8]) -> Reading {
  word = latin1(written)
  state = state_named(word) else return Reading { word, verdict: :unclear }
  Reading { word: state.word, verdict: state.verdict }
}

fn state_named(word: Str) -> State? {
  claim (result?.verdict == :success) == means_delivered(word)

  // This isn't SMPP, but is common.
  if word.equals_no_case_ascii("FAILED") { return :undeliverable }
  for state in State.all {
    if word.equals_no_case_ascii(state.word) or word.equals_no_case_ascii(state.name) {
      return state
    }
  }

  none
}

fn parameter_state(message: Fields) -> Reading? {
  spec code = message.parameter(0x0427) else []
  claim (result is none) == (code.size == 0) and (result?.verdict == :success) == (code == [2])

  value = try message.parameter(message_state_tag)
  if value.is_empty() { return none }
  state = State.all.first_where(state => value == [state.code])
    else return Reading { word: "0x{codec.hex(value)}", verdict: :unclear }
  Reading { word: state.word, verdict: state.verdict }
}

fn parameter_id(message: Fields) -> Text? {
  id = fields.identifier_in(try message.parameter(receipted_message_id_tag))
  if id.is_empty() { none } else { id }
}

// Reads YYMMDDhhmm or YYMMDDhhmmss. Returns none unless it's a real date and time.
fn minute_of(digits: [u8]) -> Moment? {
  if digits.size is not 10 | 12 { return none }
  var pairs = [0; 6]
  for at in 0..digits.size / 2 { pairs[at] = try digits[2 * at..2 * at + 2].parse_digits(10) }
  [year, month, day, hour, minute, second] = pairs
  if second > 59 { return none }
  date = try time.Date.of(2000 + year, month, day)
  date.at(try time.TimeOfDay.of(hour, minute, 0))
}

// Reads a delivery receipt, from its optional parameters and from the text that SMPP 3.4's
// appendix B suggests: "id:255 sub:001 dlvrd:001 ... stat:DELIVRD err:000 text:Hello".
import ./fields { Fields, latin1 }
import ./identifiers { Key }
import ./profiles { Carrier }
import ./submissions { Place }

const receipted_message_id_tag = 0x001e
const message_state_tag = 0x0427

// The bits of esm_class that give a message's type, and the two types that are receipts.
const type_bits: u8 = 0x3c
const final_receipt_type: u8 = 0x04
const intermediate_type: u8 = 0x20

// What a receipt says about its text. `unclear` is neither good news nor bad, and promises no more.
pub type Verdict = interim | success | failure | unclear

table State     | code: u8 | word: Str | verdict: Verdict {
  scheduled     | 0        | "SCHEDLD" | :interim
  enroute       | 1        | "ENROUTE" | :interim
  delivered     | 2        | "DELIVRD" | :success
  expired       | 3        | "EXPIRED" | :failure
  deleted       | 4        | "DELETED" | :failure
  undeliverable | 5        | "UNDELIV" | :failure
  accepted      | 6        | "ACCEPTD" | :interim
  unknown       | 7        | "UNKNOWN" | :unclear
  rejected      | 8        | "REJECTD" | :failure
  skipped       | 9        | "SKIPPED" | :failure
}

pub data Receipt {
  place: Place,
  id: Text?,        // This is as the carrier wrote it.
  keys: List<Key>,  // The text and the parameter may each quote an identifier.
  state: Text?,
  error: Text?,
  verdict: Verdict,
}

pub fn is_receipt(message: Fields) -> Bool {
  kind = message.esm_class & type_bits
  kind == final_receipt_type or kind == intermediate_type
}

pub fn read(message: Fields, carrier: Carrier, place: Place) -> Receipt {
  text_id = text_field(message.user_data, "id")
  parameter_id = parameter_id(message)
  var keys = List<Key>()
  if text_id is some(id) and carrier.receipt_key(id) is some(key) { keys.push(key) }
  if parameter_id is some(id) and carrier.parameter_key(id) is some(key) { keys.push_unique(key) }

  (state, verdict) = judge(parameter_state(message), text_field(message.user_data, "stat"))
  is_intermediate = (message.esm_class & type_bits) == intermediate_type
  Receipt {
    place,
    id: text_id else parameter_id,
    keys,
    state,
    error: text_field(message.user_data, "err"),
    verdict: if is_intermediate { :interim } else { verdict },
  }
}

// Returns the state to show and its verdict, given the message_state parameter and the `stat:`
// word.
fn judge(coded: State?, word: Text?) -> (Text?, Verdict) {
  match (coded, state_named(word else "")) {
    (some(a), some(b)) if a.verdict != b.verdict => ("{a.word}/{b.word}", :unclear)
    (some(state), _) | (none, some(state)) => (state.word, state.verdict)
    (none, none) => (word, :unclear)
  }
}

fn state_named(word: Str) -> State? {
  // This isn't SMPP, but is common.
  if word.equals_no_case_ascii("FAILED") { return :undeliverable }
  for state in State.all {
    if word.equals_no_case_ascii(state.word) or word.equals_no_case_ascii(state.name) {
      return state
    }
  }

  none
}

fn parameter_state(message: Fields) -> State? {
  [code] = try message.parameter(message_state_tag) else return none
  State.all.first_where(state => state.code == code)
}

fn parameter_id(message: Fields) -> Text? {
  (id, _) = (try message.parameter(receipted_message_id_tag)).cut(0)
  if id.is_empty() { none } else { latin1(id) }
}

fn text_field(text: [u8], name: Str) -> Text? {
  (before_padding, _) = text.cut(0)
  for word in before_padding.words() {
    (label, some(value)) = word.cut(':') else continue

    // The rest is the start of the customer's own text, which could say "stat:DELIVRD".
    if label.equals_no_case_ascii("text") { break }
    if label.equals_no_case_ascii(name) and not value.is_empty() { return latin1(value) }
  }

  none
}

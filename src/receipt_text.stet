// Finds the fields in the text that SMPP 3.4's appendix B suggests for a receipt:
// "id:255 sub:001 dlvrd:001 submit date:... done date:... stat:DELIVRD err:000 text:Hello".

// The values of the fields that matter, as they were written.
pub data Values { id: [u8]? = none, state: [u8]? = none, error: [u8]? = none, done: [u8]? = none }

type Label = id | stat | err | done_date | text | other

// A label has whatever is joined to its colon.
type Token = label(Label, joined: [u8]) | word([u8])

pub fn read(text: [u8]) -> Values {
  (before_padding, _) = text.cut(0)
  var words = before_padding.words(), found = Values {}
  while next_token(edit words) is some(token) {
    :label(label, joined) = token else continue
    match label {
      :id => found.id = found.id else value_of(joined, words)
      :stat => found.state = found.state else value_of(joined, words)
      :err => found.error = found.error else value_of(joined, words)

      // Unlike the others, this one stands even if it's empty.
      :done_date => found.done = found.done else value_of(joined, words) else joined

      // The rest is the start of the customer's own text, which could say "stat:DELIVRD".
      :text => break
      :other => {}
    }
  }

  found
}

// A field's value is what's joined to its colon, or else the next word, unless that begins a field.
fn value_of(joined: [u8], take rest: ByteWordParts) -> [u8]? {
  if not joined.is_empty() { return joined }
  if next_token(edit rest) is some(:word(word)) { word } else { none }
}

// Any word with a colon is a label, and so are `done date:` and `submit date:`.
fn next_token(edit words: ByteWordParts) -> Token? {
  word = try words.next()
  if word.cut(':') is (name, some(joined)) { return :label(label_named(name), joined) }

  is_done = word.equals_no_case_ascii("done")
  if not is_done and not word.equals_no_case_ascii("submit") { return :word(word) }

  var after = copy words
  second = after.next() else return :word(word)
  if not second.first_items(5).equals_no_case_ascii("date:") { return :word(word) }
  words = after
  :label(if is_done { :done_date } else { :other }, second[5..])
}

fn label_named(name: [u8]) -> Label {
  if name.equals_no_case_ascii("id") { return :id }
  if name.equals_no_case_ascii("stat") { return :stat }
  if name.equals_no_case_ascii("err") { return :err }
  if name.equals_no_case_ascii("text") { :text } else { :other }
}

import ./samples { of_files, of_pdus }
import ./wire { accept, segment, submit }

// Each word of `plan` is a segment of a two-part text, such as A1, and all have one reference.
// After it, ! means throttled and ? unanswered. A | begins another connection. Returns the groups'
// words.
fn grouped(plan: Str) -> Text {
  var pdus = List<List<u8>>(), words = List<Text>()
  for word in plan.words() {
    if word == "|" {
      pdus.push(wire.bind())
      continue
    }

    words.push(word)
    sequence = u32(words.size)
    pdus.push(segment(sequence, word[1] - '0', 2, word.first_bytes(2)))
    if word.ends_with("!") { pdus.push(wire.throttle(sequence)) }
    if word.size == 2 { pdus.push(accept(sequence, "{sequence}")) }
  }

  shown = group(of_pdus(pdus).submissions).map(each => {
    listed = each.attempts.map(at => words[at]).join(" ")
    if each.is_tangled { "tangled {listed}" } else { listed }
  })

  shown.join(", ")
}

test grouped {
  "A1 A2"           => "A1 A2"
  "A2 A1"           => "A2 A1"
  "A2 | A1"         => "A2 A1"
  "A1"              => "A1"
  "A1! A2!"         => ""
  "A1! A2 A1"       => "A2 A1"
  "A1 A2! | A2"     => "A1 A2"
  "A1 A2? | A2"     => "A1 A2? A2"
  "A1 A2 A2"        => "A1 A2 A2"
  "A1 A2 A1 A2"     => "A1 A2, A1 A2"
  "A1 A2 B1 B2"     => "A1 A2, B1 B2"
  "A1 A2 | B1 B2"   => "A1 A2, B1 B2"
  "A1 A2 B1"        => "A1 A2, B1"
  "A1 A2! B1 B2 A2" => "A1 A2, B1 B2"
  "A1 A2! B1! B2"   => "A1, B2"
  "A1 B1 A2 B2"     => "tangled A1 B1 A2 B2"
  "A1 A2! B1 A2"    => "tangled A1 B1 A2"
  "A1 B1! B2"       => "tangled A1 B2"
  "A1 B2 | A2 B1"   => "tangled A1 B2 A2 B1"
  "A1 B2 | B1"      => "tangled A1 B2 B1"
}

test "segments of different texts aren't put together" {
  other = each(
    segment(2, 2, 2, reference: 10),
    segment(2, 2, 2, to: "234"),
    segment(2, 2, 2, sender: "SHOP"),
    segment(2, 2, 3),
    wire.pdu(4, 2, wire.short_message("BANK", wire.phone, 0x40, [6, 8, 4, 0, 9, 2, 2])),
  )
  expect group(of_pdus([segment(1, 1, 2), other]).submissions).size == 2
}

test "texts that aren't multipart stay apart, even if they're alike" {
  one = each(submit(1), segment(1, 1, 1))
  expect group(of_files([one, one]).submissions).map(each => each.attempts) == [[0], [1]]
}

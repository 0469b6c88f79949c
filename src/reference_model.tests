// Generates two-part texts that all have one reference and go to one phone, with their segments on
// any connection, and compares the report with what's known to have happened.
import ./report { Entry }
import ./samples { entries_of, of_files }
import ./wire

type Link = Int where 0 <= it <= 2
type Fate = arrives | is_lost | is_throttled | is_retried(Link, arrives: Bool)
data Segment { link: Link, fate: Fate }

fn Segment.arrives(self) -> Bool { @fate is :arrives | :is_retried(_, true) }

// Each submission's sequence number is its text's position times 10, plus a digit.
fn entries_for(texts: [(Segment, Segment)]) -> List<Entry> {
  var links = List.filled(3, List<u8>())
  for at, (first, second) in texts {
    for index, segment in [first, second] {
      var sequence = u32(at * 10 + index * 2), link = segment.link
      number = u8(index + 1)
      if segment.fate is :is_throttled | :is_retried(_, _) {
        links[link].append(wire.segment(sequence, number, 2, "{at}") + wire.throttle(sequence))
        :is_retried(other, _) = segment.fate else continue
        link = other
        sequence += 1
      }

      links[link].append(wire.segment(sequence, number, 2, "{at}"))
      links[link].append(wire.accept(sequence, "{sequence}"))
      links[0].append(
        wire.receipt("{sequence}", if segment.arrives() { "DELIVRD" } else { "EXPIRED" })
      )
    }
  }

  entries_of(of_files(links))
}

fn delivered_texts(texts: [(Segment, Segment)]) -> List<List<Int>> {
  entries_for(texts).filter_map(entry => {
    :message(message) = entry else return none
    if message.status != :delivered { return none }
    message.submissions.map(each => Int(each.sequence) / 10)
  })
}

test "a reused reference never makes a lost text look delivered" (texts: List<(Segment, Segment)>) {
  for owners in delivered_texts(texts) {
    at = owners[0]
    expect owners == [at, at] and texts[at].0.arrives() and texts[at].1.arrives()
  }
}

test "a text that arrives is delivered, whichever connections carried it" (a: Segment, b: Segment) {
  expect delivered_texts([(a, b)]).size == if a.arrives() and b.arrives() { 1 } else { 0 }
}

test "retries of two texts on one connection aren't taken for a third text" {
  retried = Segment { link: 0, fate: :is_retried(1, true) }
  texts = [
    (retried, Segment { link: 0, fate: :is_lost }),
    (Segment { link: 2, fate: :is_lost }, Segment { ..retried, link: 2 }),
  ]
  expect delivered_texts(texts) == []
}

test "every submission is reported exactly once" (texts: List<(Segment, Segment)>) {
  var sequences = List<u32>()
  for entry in entries_for(texts) {
    if entry is :message(it) { sequences.append(it.submissions.map(each => each.sequence)) }
    if entry is :throttled(it) { sequences.push(it.sequence) }
  }

  retries = texts.sum(((a, b)) => [a, b].count(segment => segment.fate is :is_retried(_, _)))
  expect sequences.size == 2 * texts.size + retries and Set.of(sequences).size == sequences.size
}

// Builds sessions from plans such as "A1 A2# | B1 B2x", in which all the segments have one sender
// and phone. A1 is segment 1 of text A, accepted and delivered. After it, x means undelivered
// instead, # rejected, ! throttled and ? never answered. A | begins another file, and a / another
// connection in the same file. A letter stands for words, so T2 can be an ending that several texts
// share, and H1 an opening.
import ./samples
import ./submissions { Submission }
import ./wire

// Each text has `total` segments. With a total of 1 they're plain one-part sends, and otherwise
// they all have one reference, unless `has_own_references`.
pub fn sessions(plan: Str, total: u8 = 2, has_own_references: Bool = false) -> List<List<u8>> {
  var files: List<List<u8>> = [wire.bind()], id: u32 = 0
  for word in plan.words() {
    if word == "|" { files.push([]) }
    edit file = files[files.size - 1]
    if word is "|" | "/" {
      file.append(wire.bind())
      continue
    }

    id += 1
    (number, words) = (word[1] - '0', word.first_bytes(2))
    if not 1 <= number <= total { panic("{word} isn't one of {total} segments") }
    reference = if has_own_references { word[0] } else { 9 }
    file.append(
      if total == 1 {
        wire.submit(id, words)
      } else {
        wire.segment(id, number, total, words, reference)
      }
    )
    file.append(match word[2..] {
      "" => wire.accept(id, "{id}") + wire.worded_receipt("id:{id} stat:DELIVRD")
      "x" => wire.accept(id, "{id}") + wire.worded_receipt("id:{id} stat:UNDELIV")
      "#" => wire.reject(id, 0x14)
      "!" => wire.throttle(id)
      "?" => []
      else => panic("{word} isn't in the notation")
    })
  }

  files
}

pub fn submissions_of(plan: Str, total: u8 = 2) -> List<Submission> {
  samples.of_files(sessions(plan, total)).submissions
}

// Returns the plan's words for the attempts at these positions.
pub fn words_at(plan: Str, attempts: [Size]) -> List<Text> {
  words = plan.words().filter(word => word is not "|" | "/")
  attempts.map(at => "{words[at]}")
}

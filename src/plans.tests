// Builds sessions from plans such as "A1 A2# | B1 B2x", in which all the segments have one sender
// and phone. A1 is segment 1 of text A, accepted and delivered. After it, x means undelivered
// instead, # rejected, ! throttled and ? never answered. A | begins another file, and a / another
// connection in the same file.
import ./wire

// The texts all have one reference, unless `has_own_references`.
pub fn sessions(plan: Str, total: u8 = 2, has_own_references: Bool = false) -> List<List<u8>> {
  var files: List<List<u8>> = [wire.bind()], id: u32 = 0
  for word in plan.words() {
    if word == "|" { files.push([]) }
    edit file = files[files.size - 1]
    if word is "|" | "/" {
      file.append(wire.bind())
      continue
    }

    id += 1
    reference = if has_own_references { word[0] } else { 9 }
    file.append(wire.segment(id, word[1] - '0', total, word.first_bytes(2), reference))
    file.append(match word[2..] {
      "#" => wire.pdu(0x8000_0004, id, status: 0x14)
      "!" => wire.throttle(id)
      "?" => []
      "x" => wire.accept(id, "{id}") + wire.worded_receipt("id:{id} stat:UNDELIV")
      else => wire.accept(id, "{id}") + wire.worded_receipt("id:{id} stat:DELIVRD")
    })
  }

  files
}

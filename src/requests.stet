// Counts a connection's unanswered requests, apart from its bind and its submit_sm PDUs. Each side
// numbers its own requests, and a file doesn't say who sent a PDU, so a reply may be for any of
// them that has its number.

pub type Requests { replies_due: Map<u32, Int> = Map() }

pub fn Requests.new() -> Requests { Requests {} }

pub fn Requests.add(edit self, sequence: u32) { @replies_due.increment(sequence) }

// Returns false if no request awaits this reply.
pub fn Requests.reply(edit self, sequence: u32) -> Bool {
  edit due = @replies_due.get(sequence) else return false
  due -= 1
  if due == 0 { _ = @replies_due.swap_remove(sequence) }
  true
}

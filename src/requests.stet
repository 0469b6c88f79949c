// Counts a connection's unanswered requests, apart from its bind and its submit_sm PDUs. Each side
// numbers its own requests, and a file doesn't say who sent a PDU, so a reply may be for any of
// them that has its number.

// What has passed under one number, since the last time that nothing was unanswered.
type Counts { requests: Int = 0, receipts: Int = 0, replies: Int = 0 }

pub type Requests { numbers: Map<u32, Counts> = Map() }

pub fn Requests.new() -> Requests { Requests {} }

pub fn Requests.add(edit self, sequence: u32) {
  @numbers.get_or_insert(sequence, Counts {}).requests += 1
}

// Says that the request that was just added is a receipt, so the carrier sent it.
pub fn Requests.mark_as_receipt(edit self, sequence: u32) { @numbers[sequence].receipts += 1 }

// Says whether a reply with this number can only be ours, to a receipt.
pub fn Requests.awaits_only_us(self, sequence: u32) -> Bool {
  @numbers.get(sequence) is some(counts) and counts.receipts == counts.requests
}

// Returns false if no request awaits this reply.
pub fn Requests.reply(edit self, sequence: u32) -> Bool {
  edit counts = @numbers.get(sequence) else return false
  counts.replies += 1
  if counts.replies == counts.requests { _ = @numbers.swap_remove(sequence) }
  true
}

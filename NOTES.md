# Notes

## Open questions
SPEC.md is a brief, so these were decided without the owner.

- **What is a session file?** It's taken to be SMPP 3.4: the PDUs of both directions, whole and in
  the order that they passed, with no timestamps and no packet headers.
- **What if two final receipts disagree?** Files have no order, so neither wins. The segment is
  `conflicting`, and its text is `unresolved`.
- **Is ACCEPTD final?** It's taken as interim, as carriers use it, though SMPP 5.0 calls it final.
- **What if a receipt's text and its parameter each give a state, and one is unfamiliar?** The
  segment is `unknown`, since the unfamiliar one may contradict the other. So a carrier that has its
  own word for DELIVRD gets no text reported as delivered until the program learns that word.
- **Do you send a single accepted segment again?** It's assumed that you may. If texts A and B go to
  one phone with one reference, A's first half and then B's second could be repeats or a third text,
  so all of them are `unresolved`. If you never do, they could be reported as three texts.
- **Is a text that's sent again whole one text or two?** Two, each with its own status, if both were
  sent in order. So both are `failed` if each lost a different segment, though the phone has them
  all. The same goes for a second sending that stops at a refusal.
- **Can two texts with one reference be on their way to one phone at once?** It's assumed not. If
  they are, or if the files hold only part of each, halves of both can pass for one `delivered`
  text. The alternative is to call every text `unresolved` that shares its reference with another.
- **Should a receipt count if it quotes two different identifiers?** It fits whatever either one
  does, since carriers shorten the one in the text. So with a wrong `receipt_parameter`, a receipt
  whose text isn't in the files can be credited to another. The alternative is to leave it
  unmatched.
- **Does a send in another file count as a resubmission?** Yes, though files have no order and it
  may have been earlier. Otherwise every retry on another connection would be `not resubmitted`.

## Rules that always hold
1. A text is never reported as delivered unless every one of its segments has a successful receipt.
2. A reply never answers a submission that was made on another connection.
3. A receipt that fits two submissions is credited to neither.
4. An interim status never replaces a final one, whichever arrives first.
5. A receipt finds its text on any connection to the same carrier, in the notation that the
   carrier's profile gives, and never finds another carrier's text.
6. Nothing disappears: each submission and each receipt is in the report exactly once, and damaged
   input is listed and changes the exit code.
7. A receipt is never credited to a text if it names another phone.
8. Nothing that a person can type on a phone changes a text's status.

## Other rules
**Connections and replies**
- A bind or an unbind_resp inside a file begins a new connection.
- If a sequence number is used again before it's answered, those submissions are `ambiguous`, even
  if a reply throttles one. So is each later use, until the replies have caught up.
- Only ESME_RTHROTTLED (0x58) is throttling. Any other error is a rejection.
- A generic_nack answers a submission, unless another request with that number is also unanswered.
  An unknown command counts as a request. A bind doesn't, and nor does a reply.
- If a generic_nack has rejected or throttled a submission, the first submit_sm_resp with its number
  is its answer instead, provided that it comes on that connection before the number is submitted
  again. The nack is then not listed. Submissions that are `ambiguous` stay so.
- A reply with no submission is listed. Its identifier still counts toward "fits two submissions".

**Receipts**
- A receipt is a deliver_sm or a data_sm whose esm_class says so, or any deliver_sm that has values
  for both receipted_message_id and message_state. An empty or blank one has no value.
- Any other deliver_sm is a text from a phone, and is ignored. But it's listed as a problem if its
  text begins with `id:` and contains `stat:`, in any letter case. That goes by the bytes as they
  were sent, so it leaves out a text that's in UCS-2 or has a header.
- A receipt that comes before its only submission, in the same file, is unmatched as `too_early`. It
  may come before the reply.
- An address is a phone number if it's nine or more digits, after an optional `+`. Two phone numbers
  are the same if their last nine digits are.
- A receipt names another phone if the text's recipient is a phone number, neither of the receipt's
  addresses is the same as it, and at least one is a phone number that isn't the text's sender. So
  blank, masked, swapped and respelled addresses still match.
- Such a receipt is unmatched as `other_phone`, whatever its state, and affects no status. The other
  reasons come first, so one that fits two submissions is unresolved whichever phone it names.
- An intermediate notification is always interim, as are ENROUTE, ACCEPTD and SCHEDLD.
- UNKNOWN, an unfamiliar state, or a text and a parameter that disagree make a segment `unknown`,
  unless another receipt reports success or failure.
- Spaces around an identifier are dropped.
- In a number, letter case, leading zeros and a hexadecimal 0x don't matter. It may have 78 digits.

**Multipart texts**
- Segments belong together if they have the same carrier, sender, recipient, reference and total.
- A segment that's sent more than once has arrived if any attempt did. Otherwise it's `pending` if
  any attempt is, or else `unresolved` if any is. It's `failed` only if they all failed.
- Texts that share a reference are told apart if each was sent in order on one connection, and
  there's a segment number at which they all have different words. Whole copies, and a text that
  stops at a refusal, are left out of that comparison.
- Otherwise they make a single message. It's `unresolved` and marked as tangled, if two segments
  have one number and different words.
- A throttled attempt is `resubmitted` if the same words went to the same phone without being
  throttled, later in that file or in any other of that carrier's. The sender has to be the same
  too, as do a segment's reference and numbers.

**Problems**
- A bad length ends its file. Other damage loses just that PDU, and a damaged submit_sm is listed as
  a problem and not as a message.
- Lengths are trusted. A PDU that's cut off in the middle of a file is read with the bytes that
  follow it, and if it then ends just where another PDU does, the loss may not be noticed.
- Texts sent by submit_multi or data_sm aren't followed. Each is listed as a problem, and its
  identifier counts toward "fits two submissions". So does the one in any data_sm_resp that could be
  the carrier's.
- A session file that's named twice is refused.

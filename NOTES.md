# Notes

## Open questions
- **Should sendings that stop, and find no whole one, share a line?** Each has its own, as the
  ticket says. So a three-part text that's twice refused at its second segment is two `failed`
  lines, which each bill its first. One-part sends that find no retry make one line together.
- **Should a refused submission count as a copy too?** Only an accepted one does. The refused ones
  in a copied session are read as more attempts, which can tangle texts and lower the bill. They can
  break rule 14 in one case: a log with no bind is joined to itself, and ends halfway through a
  repeat that had merged or tangled its texts. A copied refusal can then pass for the repeat's end.

## Rules that always hold
1. A text is never reported as delivered unless every one of its segments has a successful receipt.
2. A reply never answers a submission that was made on another connection.
3. A receipt that fits two submissions is credited to neither.
4. An interim status never replaces a final one, whichever arrives first.
5. A receipt finds its text on any connection to the same carrier, in the notation that the
   carrier's profile gives, and never finds another carrier's text.
6. Nothing disappears: each submission and each receipt is in the report exactly once, and damaged
   input is listed there and changes the exit code.
7. A receipt is never credited to a text if it names another phone.
8. Nothing that a person can type on a phone changes a text's status.
9. A statement never shows another customer's text.
10. Every attempt counts in exactly one line, and a customer's totals agree with its statement.
11. A line is `delivered` only if each of its segments has a successful receipt.
12. A text is shown and billed once, however many of its customer's entries fit it.
13. A customers file in which no entry ends in a star gives the same answers as before stars had a
    meaning.
14. Giving a session twice never raises a bill.
15. Texts that have no segment's words in common, and are sent one after another in sendings (see
    below), get the lines that they'd get if each had its own reference.
16. Segments of two texts are never mixed into a `delivered` line, beyond README.md's limits.

## Other rules
**Connections and replies**
- A session file is SMPP 3.4, with no timestamps and no packet headers.
- A bind or an unbind_resp inside a file begins a new connection.
- If a sequence number is used again before it's answered, those submissions are `ambiguous`, even
  if a reply throttles one. So is each later use, until the replies have caught up.
- Only ESME_RTHROTTLED (0x58) is throttling. Any other error is a rejection.
- A generic_nack answers a submission, unless another request with that number is also unanswered.
  An unknown command counts as a request. A bind doesn't, and nor does a reply.
- If a generic_nack has rejected or throttled a submission, the first submit_sm_resp with its number
  is its answer instead, provided that it comes on that connection before the number is submitted
  again. The nack is then not listed. Submissions that are `ambiguous` stay so.
- A reply with no submission is listed. Its identifier still counts toward "fits two submissions".

**Receipts**
- A receipt is a deliver_sm or a data_sm whose esm_class says so, or any deliver_sm that has values
  for both receipted_message_id and message_state. An empty or blank one has no value.
- Any other deliver_sm is a text from a phone, and is ignored. But it's listed as a problem if its
  text begins with `id:` and contains `stat:`, in any letter case. That goes by the bytes as they
  were sent, so it leaves out a text that's in UCS-2 or has a header.
- No carrier is taken to put both of those parameters on a text that a person wrote. A deliver_sm
  that has them is a receipt like any other, so an `id:` or a `stat:` in its text counts.
- A receipt that comes before its only submission, in the same file, is unmatched as `too_early`. It
  may come before the reply.
- An address is a phone number if it's nine or more digits, after an optional `+`. To a receipt, two
  phone numbers are the same if their last nine digits are.
- A receipt names another phone if the text's recipient is a phone number, neither of the receipt's
  addresses is the same as it, and at least one is a phone number that isn't the text's sender. So
  blank, masked, swapped and respelled addresses still match.
- Such a receipt is unmatched as `other_phone`, whatever its state, and affects no status. The other
  reasons come first, so one that fits two submissions is unresolved whichever phone it names.
- An intermediate notification is always interim, as are ENROUTE, ACCEPTD and SCHEDLD. That's how
  carriers use ACCEPTD, though SMPP 5.0 calls it final.
- If one final receipt reports success and another failure, neither wins. The segment is
  `conflicting`, and its text is `unresolved`.
- UNKNOWN, an unfamiliar state, or a text and a parameter that disagree make a segment `unknown`,
  unless another receipt reports success or failure. An unfamiliar state does so even beside one
  that says "delivered".
- A receipt that quotes two different identifiers fits whatever either one does. So with a wrong
  `receipt_parameter`, one whose text isn't in the files can be credited to another.
- Spaces around an identifier are dropped.
- Spaces may follow `id:`, `stat:`, `err:` and `done date:`. An empty field stays empty: neither the
  next field nor anything after `text:` is its value. Any word with a colon is taken for a field, so
  a value that has one has to be joined to its label.
- In a number, letter case, leading zeros and a hexadecimal 0x don't matter. It may have 78 digits.

**Multipart texts**
- Segments belong together if they have the same carrier, sender, recipient, reference and total.
- A segment that's sent more than once has arrived if any attempt did. Otherwise it's `pending` if
  any attempt is, or else `unresolved` if any is. It's `failed` only if they all failed.
- Two texts with one reference are assumed not to be on their way to one phone at once.
- A sending is a text's segments in order on one connection. It's whole, or it stops at a rejected
  or throttled segment. A segment that wasn't accepted may be retried later on that connection.
- Texts that share a reference are told apart if they were sent in such sendings, and there's a
  segment number at which they all have different words. Whole repeats, and sendings that stop, are
  left out of that comparison. If there's only one connection, its last text may be unfinished.
- Otherwise they make a single message. It's `unresolved` and marked as tangled, if two segments
  have one number and different words.
- Any accepted segment may be sent again. So if texts A and B share a phone and a reference, and A's
  first half and B's second follow them, all of those are `unresolved`, even if A stopped short.
- If one of a sending's segments was refused or never answered, and wasn't accepted on a retry of
  its own, the sending joins the next whole sending of the same words in its file, or else the first
  in another file. If there's none, it's a text by itself, even beside another such sending. One
  with an `ambiguous` reply joins in the same way.
- Repeating only segments that weren't accepted, on the same connection, counts as their own
  retries. A run that goes on, in order from segment 1, to one that was accepted is a new sending.
- A whole sending may have refused segments too, and then joins another in its turn. If that leads
  back to where it began, they all join the first that was accepted in full, if there is one.
- Two sendings that were each accepted in full count as two, each with its own status. So both are
  `failed` if each lost a different segment.
- A segment that could be one text's retry, or else part of a text with other words, tangles them.
- An opening that two texts share could be a repeat, followed by the rest of a sending that stopped.
  So it can tangle them if one stopped just before it, or on another connection.
- A throttled attempt is `resubmitted` if the same words went to the same phone without being
  throttled, later in that file or in any other of that carrier's. The sender has to be the same
  too, as do a segment's reference and numbers.
- A retry has to spell its recipient the same way, in the report and in statements.

**Problems**
- A bad length ends its file. Other damage loses just that PDU, and a damaged submit_sm is listed as
  a problem and not as a message.
- Texts sent by submit_multi or data_sm aren't followed. Each is listed as a problem, and its
  identifier counts toward "fits two submissions". So does the one in any data_sm_resp that could be
  the carrier's.
- A session file that's named twice is refused.
- An accepted submission is a copy if an earlier accepted one, in any file, has the same carrier,
  sequence number, sender, recipient, segment, words and identifier. A copy is treated like a
  damaged submit_sm, and its problem says where the first one is. A receipt fits both, and is
  credited to neither. A segment's reference and total have to be the same too. Identifiers are
  compared as they are for receipts, or as they were written if they aren't in the profile's
  notation.
- Problems are listed by file, and then by position.

**Lines of a statement**
- "First", "next" and "last" go by the files' order on the command line, and then by position.
- Each message is a line with its status, and the line has its throttled attempts too. A text whose
  attempts were all throttled is one line, `unsent`, even if it's tangled with another such text.
- A one-part send that was throttled, rejected or never answered joins the next accepted one-part
  send in its file with the same carrier, sender, recipient and words, or else the first in another
  file. Those that find none make one line together. Two accepted ones are never joined. The status
  follows the rule for a segment that's sent more than once.
- A one-part send that's `ambiguous` wasn't refused or accepted, so it has its own `unresolved` line.
- Segment 1 of 1 is a one-part send. Words are compared as the bytes that were sent, with any header.
- A segment arrived at the earliest valid `done date:` of the successful receipts of all its
  attempts. That's YYMMDDhhmm in 2000 to 2099, as the carrier wrote it, with no change of time zone.
  Seconds may follow, and are dropped, but have to be 00 to 59. One after `text:` isn't read.
- A failed line's reason comes from the last unthrottled attempt at its lowest failed segment. It's
  the state and any error of that attempt's first failing receipt, or else its refusal.
- A damaged submit_sm or a copy isn't an attempt, so it's in no line and isn't billed.

**Customers**
- A sender's bytes are read as Latin-1, and then compared with the entries in the customers file.
- An entry that ends in `*` fits every sender that begins with what comes before that star. Any other
  fits just itself. An entry that's only `*` is refused. No entry fits just a sender that ends in `*`.
- A file is refused if any sender would fit two customers' entries, even if no text has that sender.
  The message names both customers, and gives one of those entries as such a sender.
- A customer may have no senders, or list one twice. A customer that's named twice is refused.
  If the file has several mistakes, the message gives the first.
- A name that begins with a hyphen has to be joined to its option, as in `--statement=-a`.
- `--save` writes before anything is printed, in the order of the names. It stops at the first file
  that it can't write, and then prints nothing. It won't write through a symbolic link in DIR, and
  leaves other files there alone, even a former customer's.
- A field isn't altered for a spreadsheet, even if it begins with `=` or `+`.

# Notes

## Rules that always hold
1. A text is `delivered`, in the report or in a statement, only if every one of its segments has a
   successful receipt.
2. A reply never answers a submission that was made on another connection.
3. A receipt that fits two submissions is credited to neither.
4. An interim status never replaces a final one, whichever arrives first.
5. A receipt finds its text on any connection to the same carrier, in the notation that the
   carrier's profile gives. It never finds another carrier's text, and is never credited to a text
   if it names another phone.
6. Nothing disappears: each submission and each receipt is in the report exactly once, and damaged
   input is listed there and changes the exit code.
7. Nothing that a person can type on a phone changes a text's status.
8. A statement never shows another customer's text.
9. Every attempt counts in exactly one line. That line is shown and billed once, however many of
   its customer's entries fit it, and a customer's totals agree with its statement.
10. Giving a session twice never raises a bill. README.md's limits have the one known exception, a
    log with no bind that's joined to itself.
11. Segments of two texts are never mixed into a `delivered` line, beyond README.md's limits. That
    comes ahead of leaving other texts' lines alone.
12. Texts that have no segment's words in common, and are sent one after another in sendings (see
    below), get the lines that they'd get if each had its own reference.

## Other rules
"First", "next" and "last" go by the files' order on the command line, and then by position. Words
are compared as the bytes that were sent, with any header.

**Connections and replies**
- A bind or an unbind_resp inside a file begins a new connection.
- If a sequence number is used again before it's answered, those submissions are `ambiguous`, even
  if a reply throttles one. So is each later use, until the replies have caught up.
- Only ESME_RTHROTTLED (0x58) is throttling. Any other error is a rejection.
- A generic_nack answers a submission, unless another request with that number is also unanswered.
  An unknown command counts as a request. A bind doesn't, and nor does a reply.
- If a generic_nack has rejected or throttled a submission, the first submit_sm_resp with its number
  is its answer instead, provided that it comes on that connection before the number is submitted
  again. The nack is then not listed. Submissions that are `ambiguous` stay so.
- A reply with no submission is listed. Its identifier still counts toward "fits two submissions".

**Receipts**
- A receipt is a deliver_sm or a data_sm whose esm_class says so, or any deliver_sm that has values
  for both receipted_message_id and message_state. An empty or blank one has no value.
- Any other deliver_sm is a text from a phone, and is ignored. But it's listed as a problem if its
  text begins with `id:` and contains `stat:`, in any letter case. That goes by the bytes as they
  were sent, so it leaves out a text that's in UCS-2 or has a header.
- No carrier is taken to put both of those parameters on a text that a person wrote. A deliver_sm
  that has them is a receipt like any other, so an `id:` or a `stat:` in its text counts.
- A receipt that comes before its only submission, in the same file, is unmatched as `too_early`. It
  may come before the reply.
- An address is a phone number if it's nine or more digits, after an optional `+`. To a receipt, two
  phone numbers are the same if their last nine digits are.
- A receipt names another phone if the text's recipient is a phone number, neither of the receipt's
  addresses is the same as it, and at least one is a phone number that isn't the text's sender. So
  blank, masked, swapped and respelled addresses still match.
- Such a receipt is unmatched as `other_phone`, whatever its state, and affects no status. The other
  reasons come first, so one that fits two submissions is unresolved whichever phone it names.
- An intermediate notification is always interim, as are ENROUTE, ACCEPTD and SCHEDLD. That's how
  carriers use ACCEPTD, though SMPP 5.0 calls it final.
- If one final receipt reports success and another failure, neither wins. The segment is
  `conflicting`, and its text is `unresolved`.
- UNKNOWN, an unfamiliar state, or a text and a parameter that disagree make a segment `unknown`,
  unless another receipt reports success or failure. An unfamiliar state does so even beside one
  that says "delivered".
- A receipt that quotes two different identifiers fits whatever either one does. So with a wrong
  `receipt_parameter`, one whose text isn't in the files can be credited to another.
- Spaces may follow `id:`, `stat:`, `err:` and `done date:`. An empty field stays empty: neither the
  next field nor anything after `text:` is its value. Any word with a colon is taken for a field, so
  a value that has one has to be joined to its label.
- If a field is given twice, the first that has a value counts. The first `done date:` counts even
  if it's empty or invalid.
- Spaces around an identifier are dropped. In one that's a number, letter case, leading zeros and a
  hexadecimal 0x don't matter, and it may have 78 digits.

**Segments and retries**
- Segments belong together if they have the same carrier, sender, recipient, reference and total.
  Segment 1 of 1 is a one-part send.
- A segment that's sent more than once has arrived if any attempt did. Otherwise it's `pending` if
  any attempt is, or else `unresolved` if any is. It's `failed` only if they all failed.
- A throttled attempt is `resubmitted` if the same words went to the same phone without being
  throttled, later in that file or in any other of that carrier's. The sender has to be the same
  too, as do a segment's reference and numbers.

**Texts that share a reference**

Two such texts are assumed not to be on their way to one phone at once. They're sorted out in three
steps, and the examples are in the notation of README.md's limits.
1. *The attempts are read as sendings.* A sending is a text's segments in order on one connection.
   It's whole, or it stops at a rejected or throttled segment. If there's only one connection, its
   last text may be unfinished. Repeating only segments that weren't accepted, at any later time on
   that connection, counts as their own retries (`A1# A2 A1`). A run that goes on, in order from
   segment 1, to one that was accepted is a new sending (`A1# A2 A1 A2`).
2. *The texts are told apart,* if they were all sent in sendings and nothing below applies.
   Otherwise they make a single message. That's tangled if two of its segments have one number and
   different words.
   - There's no segment number at which they all have different words. Whole repeats, and sendings
     that stop, are left out of that comparison.
   - A text could be made of others' segments, since any accepted one may be sent again
     (`A1 A2 B1 B2 A1 B2`). That includes an opening that's repeated, followed by the rest of a
     sending that stopped just before it or on another connection (`A1 A2 B1# A1 B2`).
   - A segment could be one text's retry, or else part of a text with other words (`A1 T2# B1 T2`,
     where T2 is an ending that both texts have).
3. *Sendings join their retries.* One that wasn't accepted in full, even with its own retries, joins
   the next whole sending of the same words in its file, or else the first in another file. An
   `ambiguous` reply isn't an acceptance. The sending that it joins may join another in its turn. If
   that leads back to where it began, they all join the first that was accepted in full, if there is
   one. Sendings that aren't joined are separate texts, each with its own status. That goes for two
   that were each accepted in full (`A1 A2 A1 A2`), and for two that stop and find no whole one
   (`A1 A2# A1 A2#`, of three segments).

**Problems**
- A bad length ends its file. Other damage loses just that PDU, and a damaged submit_sm is listed as
  a problem and not as a message.
- Texts sent by submit_multi or data_sm aren't followed. Each is listed as a problem, and its
  identifier counts toward "fits two submissions". So does the one in any data_sm_resp that could be
  the carrier's.
- A session file that's named twice is refused.
- Problems are listed by file, and then by position.

**Lines of a statement**
- Each message is a line with its status, and the line has its throttled attempts too. A text whose
  attempts were all throttled is one line, `unsent`, even if it's tangled with another such text.
- A one-part send that was throttled, rejected or never answered joins the next accepted one-part
  send in its file with the same carrier, sender, recipient and words, or else the first in another
  file. Those that find none make one line together. Two accepted ones are never joined. The status
  follows the rule for a segment that's sent more than once.
- A one-part send that's `ambiguous` wasn't refused or accepted, so it has its own `unresolved`
  line.
- A segment arrived at the earliest valid `done date:` of the successful receipts of all its
  attempts. That's YYMMDDhhmm in 2000 to 2099, as the carrier wrote it, with no change of time zone.
  Seconds may follow, and are dropped, but have to be 00 to 59. One after `text:` isn't read.
- A failed line's reason comes from the last unthrottled attempt at its lowest failed segment. It's
  the state and any error of that attempt's first failing receipt, or else its refusal.
- A damaged submit_sm isn't an attempt, so it's in no line and isn't billed.

**Customers**
- A sender's bytes are read as Latin-1, and then compared with the entries in the customers file.
- A customer may have no senders, or list one twice. A customer that's named twice is refused.
  If the file has several mistakes, the message gives the first.
- A name that begins with a hyphen has to be joined to its option, as in `--statement=-a`.
- `--save` writes before anything is printed, in the order of the names. It stops at the first file
  that it can't write, and then prints nothing. It won't write through a symbolic link in DIR, and
  leaves other files there alone, even a former customer's.
- A field isn't altered for a spreadsheet, even if it begins with `=` or `+`.

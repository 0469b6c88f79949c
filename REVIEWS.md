# Reviews

## 2027-01-07, at 4c212fa
I ran the built program on reused references with refusals, odd receipts and senders, starred and
malformed customers files, copied, cut and piped sessions, and `--save` to odd paths, through links
and six at once. On 2,500 random sets of sessions, a third of them damaged, nothing panicked, and
the totals agreed with the statement and with the report's attempts. Seven awkward shapes of 300,000
submissions or receipts, and 20,000 files, each took under a second. I found nothing wrong with stars.

Below, all segments are from BANK to 2348030000001, with one reference and a total of 2. `A1` is
segment 1 of text A, which is accepted and has a DELIVRD receipt. After it, `x` means that the receipt
is UNDELIV instead, `#` that it was rejected with 0x14, and `!` throttled. Different letters have
different words, and `|` begins another file. The profile is the example's, the options are
`--customers examples/customers.json --statement acme`, and every run exited with 0.

### Bugs
1. **A repeat that stops at a refusal, on another connection, hides failed texts and their billing.**
   - Input: `A1x A2 | A1 A2x | A1#`.
   - Right: three `failed` lines, billing 4 segments. NOTES.md says that a text that's sent again
     whole counts as two, "both are `failed` if each lost a different segment", and "the same goes
     for a second sending that stops at a refusal". The program gives those three lines if it's all
     on one connection, and two `failed` lines without the `A1#`.
   - Got: one line, `delivered`, billing 2. One rejected segment turned two failures into a success.
   - The smallest case is `A1 A2 | A1#`: one `delivered` line, with no `failed` one beside it.
2. **A text that stops at a refusal makes other texts with its reference `unresolved`.**
   - Input: `A1 A2 | B1#`, or on a single connection, `B1# A1 A2`. Likewise with `B1!`.
   - Right: A is `delivered`, and B is `failed`, or `unsent` if it was throttled, as the program says
     for `A1 A2 B1#` and `A1 A2 B1!`. NOTES.md says that texts are told apart if each was sent in
     order on one connection and their words differ, and allows for one that stops at a refusal.
   - Got: one `unresolved` line for both. The refusal isn't in the statement at all.
   - It costs money too. `A1 A2 B1 B2 C1 C2 D1# E1 E2 F1 F2` is five delivered texts and a failed
     one, and should bill 10 segments. It got one `unresolved` line, billing 2.
3. **A space after `id:` loses the receipt** (minor).
   - Input: a one-part text that's accepted as `1A`, and a receipt `id: 26 stat:DELIVRD`.
   - Right: `delivered`, since NOTES.md says that "spaces around an identifier are dropped", as they
     are in a reply and in receipted_message_id.
   - Got: `pending`. The report lists the receipt as having no identifier in the profile's notation.

### For the owner to decide
These follow README.md and NOTES.md, but could hurt. I saw each, with exit code 0.
- **A copy of a session is billed again.** Give a file and its copy, or join overlapping pieces of a
  log, and each text has two `unresolved` lines that are both billed, though the carrier gave one
  identifier. Only the same file named twice is refused. This is the one overbilling that I found.
- **Nine digits don't tell Nigerian phones apart.** A receipt from 2347030000001 (0703…) delivered a
  text to 2348030000001 (0803…) that had its identifier. Those numbers have ten digits after 234.
- **Half a repeat merges all the whole sendings before it.** `A1 A2 A1 A2 A1 A2` bills 6. With one
  more `A1`, as when a capture ends there, it's one line that bills 2. And `A1x A2 A1 A2x A1` is
  `delivered`.
- **One lost reply spoils its sequence number for the rest of the connection.** Three later texts
  with that number, each accepted and delivered in turn, were all `unresolved` and unbilled.
- **A statement can hold a spreadsheet formula.** A recipient `=1+1` is written as it is. That matters
  if a customer's own users can type the number.

The limits that the owner has already settled behaved as README.md says: `A1 B2` is one `delivered`
text, a later refusal in another file passes for a retry, two sends with one sequence number aren't
billed, and a PDU that's cut off can swallow the next.

## 2027-01-07, second review, at 626966f
The code is the same as above, so those three bugs are still open. I looked elsewhere:
- Two or three whole sendings with one reference, with each segment delivered, failed or rejected, on
  one connection or several (11,988 cases). The statuses were as NOTES.md says, except where a
  rejected segment's words came up in another sending.
- 1,500 random sets of three files, in every order. The bill and the report's summary never changed.
- Odd identifiers, dates and recipients, malformed profiles, repeated options, names that aren't
  UTF-8, closed output, the report piped back in, and `--save` over a pipe and hard links.
- 300,000 binds, damaged PDUs, senders or customers, 255-part texts, 64 KB payloads and 10,000 saved
  statements. None took over 2 s. A 4.7 GB file was read correctly in 5 s.

The notation and options are as above, and `?` means never answered. A letter stands for words, so
`T2` is an ending that several texts share, and `H1` an opening. Runs exited with 0 unless it's said.

### Bugs
4. **A text that's sent again whole after a rejected segment isn't counted as two.** Unlike bugs 1
   and 2, no sending stops short, and one connection is enough.
   - Input: `A1 A2# A1x A2`, or `A1# A2 A1 A2x`.
   - Right: two `failed` lines, billing 3 segments. NOTES.md says that such a text "counts as two,
     each with its own status, if both were sent in order. So both are `failed` if each lost a
     different segment". The program does that for `A1 A2x A1x A2`.
   - Got: one line, `delivered`, billing 2. The report too has one `delivered` message.
   - It also takes other texts with it. `A1 A2# A1 A2 B1 B2 C1 C2` is a failed text and three
     delivered ones, and should bill 7, since "whole copies" don't stop texts being told apart. It got
     one `unresolved` line, billing 2. So did `A1 A2! A1 A2 B1 B2` and `A1! A2 A1 A2 B1 B2`.
5. **A throttled text is `not resubmitted` if its retry respells the phone** (minor).
   - Input, for the report: a one-part text to 08030000001 that's throttled, and then the same sender
     and words to 2348030000001, accepted and delivered.
   - Right: `resubmitted`. NOTES.md asks that "the same words went to the same phone", and says that
     two numbers are the same if their last nine digits are.
   - Got: `not resubmitted`, which invites sending it again.

### For the owner to decide
- **Texts from one template are tangled by one refusal.** `A1 T2# B1 T2 C1 T2 D1 T2` is one
  `unresolved` line that bills 2, though seven segments were accepted. `A1 T2? B1 T2` and
  `H1# A2 H1 B2` are tangled too. A test asks for this, since the shared segment could be a retry. But
  NOTES.md says that such texts are told apart, and C and D aren't in doubt.
- **The order of the files can change a customer's totals,** though README.md says that they "may be
  in any order". With a one-part text `A`, `A? | Ax | A` is `unresolved` and `delivered`, and
  `A? | A | Ax` is `delivered` and `failed`. That follows NOTES.md's "first in another file".
- **Statements give no sign that no receipt matched.** With a wrong profile, 100 delivered texts were
  all `pending`, with nothing on standard error. Only the report lists unmatched receipts.
- **`--save` replaces good statements even if no PDU could be read.** Given a gzipped session, it left
  each customer's file with just its heading. It did exit with 1.
- **A repeated option silently takes its last value.** `--statement acme --statement shop` prints just
  shop's texts, and a statement doesn't name its customer.
- **A bind that the carrier refuses still begins a new connection.** A text whose reply came just
  after an "already bound" refusal was `unresolved`, though it was accepted and delivered.

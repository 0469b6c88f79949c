# Reviews

## 2027-01-07, at 4c212fa
I ran the built program on reused references with refusals, odd receipts and senders, starred and
malformed customers files, copied, cut and piped sessions, and `--save` to odd paths, through links
and six at once. On 2,500 random sets of sessions, a third of them damaged, nothing panicked, and
the totals agreed with the statement and with the report's attempts. Seven awkward shapes of 300,000
submissions or receipts, and 20,000 files, each took under a second. I found nothing wrong with stars.

Below, all segments are from BANK to 2348030000001, with one reference and a total of 2. `A1` is
segment 1 of text A, which is accepted and has a DELIVRD receipt. After it, `x` means that the receipt
is UNDELIV instead, `#` that it was rejected with 0x14, and `!` throttled. Different letters have
different words, and `|` begins another file. The profile is the example's, the options are
`--customers examples/customers.json --statement acme`, and every run exited with 0.

### Bugs
1. **A repeat that stops at a refusal, on another connection, hides failed texts and their billing.**
   - Input: `A1x A2 | A1 A2x | A1#`.
   - Right: three `failed` lines, billing 4 segments. NOTES.md says that a text that's sent again
     whole counts as two, "both are `failed` if each lost a different segment", and "the same goes
     for a second sending that stops at a refusal". The program gives those three lines if it's all
     on one connection, and two `failed` lines without the `A1#`.
   - Got: one line, `delivered`, billing 2. One rejected segment turned two failures into a success.
   - The smallest case is `A1 A2 | A1#`: one `delivered` line, with no `failed` one beside it.
2. **A text that stops at a refusal makes other texts with its reference `unresolved`.**
   - Input: `A1 A2 | B1#`, or on a single connection, `B1# A1 A2`. Likewise with `B1!`.
   - Right: A is `delivered`, and B is `failed`, or `unsent` if it was throttled, as the program says
     for `A1 A2 B1#` and `A1 A2 B1!`. NOTES.md says that texts are told apart if each was sent in
     order on one connection and their words differ, and allows for one that stops at a refusal.
   - Got: one `unresolved` line for both. The refusal isn't in the statement at all.
   - It costs money too. `A1 A2 B1 B2 C1 C2 D1# E1 E2 F1 F2` is five delivered texts and a failed
     one, and should bill 10 segments. It got one `unresolved` line, billing 2.
3. **A space after `id:` loses the receipt** (minor).
   - Input: a one-part text that's accepted as `1A`, and a receipt `id: 26 stat:DELIVRD`.
   - Right: `delivered`, since NOTES.md says that "spaces around an identifier are dropped", as they
     are in a reply and in receipted_message_id.
   - Got: `pending`. The report lists the receipt as having no identifier in the profile's notation.

### For the owner to decide
These follow README.md and NOTES.md, but could hurt. I saw each, with exit code 0.
- **A copy of a session is billed again.** Give a file and its copy, or join overlapping pieces of a
  log, and each text has two `unresolved` lines that are both billed, though the carrier gave one
  identifier. Only the same file named twice is refused. This is the one overbilling that I found.
- **Nine digits don't tell Nigerian phones apart.** A receipt from 2347030000001 (0703…) delivered a
  text to 2348030000001 (0803…) that had its identifier. Those numbers have ten digits after 234.
- **Half a repeat merges all the whole sendings before it.** `A1 A2 A1 A2 A1 A2` bills 6. With one
  more `A1`, as when a capture ends there, it's one line that bills 2. And `A1x A2 A1 A2x A1` is
  `delivered`.
- **One lost reply spoils its sequence number for the rest of the connection.** Three later texts
  with that number, each accepted and delivered in turn, were all `unresolved` and unbilled.
- **A statement can hold a spreadsheet formula.** A recipient `=1+1` is written as it is. That matters
  if a customer's own users can type the number.

The limits that the owner has already settled behaved as README.md says: `A1 B2` is one `delivered`
text, a later refusal in another file passes for a retry, two sends with one sequence number aren't
billed, and a PDU that's cut off can swallow the next.

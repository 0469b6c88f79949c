# Notes

## Open questions
SPEC.md is a brief, so these were decided without the owner.

- **What is a session file?** It's taken to be SMPP 3.4: the PDUs of both directions, whole and in
  the order that they passed, with no timestamps and no packet headers.
- **Does a receipt's phone number count toward "fits"?** No, only its carrier and identifier do,
  since carriers blank, swap and respell the numbers. So a receipt for a text that isn't in the
  files would be credited to a text in the files that was given the same identifier.
- **What if two final receipts disagree?** Files have no order, so neither wins. The segment is
  `conflicting`, and its text is `unresolved`.
- **Is ACCEPTD final?** It's taken as interim, as carriers use it, though SMPP 5.0 calls it final.

## Rules that always hold
1. A text is never reported as delivered unless every one of its segments has a successful receipt.
2. A reply never answers a submission that was made on another connection.
3. A receipt that fits two submissions is credited to neither.
4. An interim status never replaces a final one, whichever arrives first.
5. A receipt finds its text on any connection to the same carrier, in the notation that the
   carrier's profile gives, and never finds another carrier's text.
6. Nothing disappears: each submission and each receipt is in the report exactly once, and damaged
   input is listed and changes the exit code.

import ./samples { of_files, of_pdus }
import ./traffic { Traffic }
import ./wire { accept, receipt, submit }

fn fits_in(seen: Traffic) -> List<Fit> { fit_receipts(seen.submissions, seen.receipts) }

test "a receipt may come on another connection, or before its reply" {
  expect fits_in(of_files([receipt("007"), submit(2) + accept(2, "7")])) == [:only(0)]
  expect fits_in(of_pdus([submit(2), receipt("7"), accept(2, "7")])) == [:only(0)]
}

test "a receipt quotes the identifier, and not the sequence number" {
  expect fits_in(of_pdus([submit(2), accept(2, "7"), receipt("2")])) == [:nothing]
}

test "an identifier that's given twice fits both, even if the receipt came between them" {
  seen = of_pdus([submit(2), accept(2, "7"), receipt("7"), submit(3), accept(3, "07")])
  expect fits_in(seen) == [:several(0, 1)]
}

test "a reply to a contested sequence number fits both submissions" {
  seen = of_pdus([submit(2, "a"), submit(2, "b"), accept(2, "7"), receipt("7")])
  expect fits_in(seen) == [:several(0, 1)]
}

test "a receipt whose text and parameter name different submissions fits both" {
  body = wire.short_message("234", "BANK", 4, "id:7 stat:DELIVRD", wire.parameter(0x001e, "8"))
  seen = of_pdus([submit(2), accept(2, "7"), submit(3), accept(3, "8"), wire.pdu(5, 1, body)])
  expect fits_in(seen) == [:several(0, 1)]
}

test "an identifier that was also given to a submit_multi or a data_sm fits both" {
  other = each(
    wire.pdu(0x21, 3) + wire.pdu(0x8000_0021, 3, ['7', 0, 0]),
    wire.pdu(0x0103, 3, wire.data_message("BANK", "234", 0, []))
      + wire.pdu(0x8000_0103, 3, ['7', 0]),
  )
  expect fits_in(of_pdus([submit(2), accept(2, "7"), other, receipt("7")])) == [:several(0, 1)]
}

test "a data_sm_resp that could be the carrier's counts, whichever side answers first" {
  text = wire.pdu(0x0103, 3, wire.data_message("BANK", "234", 0, []))
  requests = each(text + wire.data_receipt(3, "7"), wire.data_receipt(3, "7") + text)
  (ours, theirs) = (wire.pdu(0x8000_0103, 3, [0]), wire.pdu(0x8000_0103, 3, ['7', 0]))
  seen = of_pdus([submit(2), accept(2, "7"), requests, each(ours + theirs, theirs + ours)])
  expect fits_in(seen) == [:several(0, 1)]
}

test "an identifier that's padded with spaces fits when the parameter repeats it" {
  body = wire.short_message("234", "BANK", 4, "", wire.parameter(0x001e, concat(["77  ", [0]])))
  expect fits_in(of_pdus([submit(2), accept(2, "77  "), wire.pdu(5, 1, body)])) == [:only(0)]
}

fn fit_between(sender: Str, to: Str, source: Str, destination: Str) -> Fit {
  sent = submit(2, to: to, sender: sender) + accept(2, "7")
  fits_in(of_pdus([sent, receipt("7", source: source, destination: destination)]))[0]
}

test fit_between {
  "BANK", "08030000001", "08030000007", "08030000001"          => :only(0)
  "BANK", "08030000001", "08030000007", ""                     => :other_phone(0)
  "BANK", "08030000001", "08130000001", "BANK"                 => :other_phone(0)
  "BANK", "08030000001", "07030000001", "BANK"                 => :only(0)
  "BANK", "08030000001", "30000007", "32811"                   => :only(0)
  "09090000000", "08030000001", "+2349090000000", "9090000000" => :only(0)
  "09090000000", "08030000001", "08030000007", "09090000000"   => :other_phone(0)
  "09090000000", "08030000001", "09090000000", "08030000007"   => :other_phone(0)
}

type Padding = Int where 0 <= it <= 2

test "a parameter that repeats a reply's bytes fits it" (
  id: u32,
  before: Padding,
  after: Padding,
  zeros: Padding,
) {
  written = concat([" ".repeat(before), "{id}", " ".repeat(after), List.filled(zeros, u8(0))])
  body = wire.short_message("234", "BANK", 4, "", wire.parameter(0x001e, written))
  seen = of_pdus([submit(2), wire.pdu(0x8000_0004, 2, written), wire.pdu(5, 1, body)])
  expect fits_in(seen) == [:only(0)]
}

import ./wire { parameter }

fn part_in(esm_class: u8, text: [u8], parameters: [u8] = []) -> Part? {
  of(fields.of_short_message(wire.short_message("BANK", "234", esm_class, text, parameters)))
}

fn second_of_three(scheme: Scheme, value: u16) -> Part {
  Part { reference: Reference { scheme, value }, number: 2, total: 3 }
}

test "each scheme is read" {
  sar = parameter(0x020c, [1, 2]) + parameter(0x020e, [3]) + parameter(0x020f, [2])
  expect part_in(0x40, [5, 0, 3, 9, 3, 2, 'a']) == second_of_three(:short_header, 9)
  expect part_in(0x43, [6, 8, 4, 1, 2, 3, 2, 'a']) == second_of_three(:long_header, 0x102)
  expect part_in(0, "a", sar) == second_of_three(:sar, 0x102)
}

test "other elements of a header are skipped" {
  expect part_in(0x40, [9, 4, 2, 1, 1, 0, 3, 9, 3, 2]) == second_of_three(:short_header, 9)
  expect part_in(0x40, [4, 4, 2, 1, 1, 'a']) is none
}

test "the last of two references counts, as it does on a phone" {
  expect part_in(0x40, [10, 0, 3, 8, 1, 1, 0, 3, 9, 3, 2]) == second_of_three(:short_header, 9)
}

test "the parameters count if the header has no reference" {
  sar = parameter(0x020c, [1, 2]) + parameter(0x020e, [3]) + parameter(0x020f, [2])
  expect part_in(0x40, [4, 4, 2, 1, 1, 'a'], sar) == second_of_three(:sar, 0x102)
}

test "there's no header unless esm_class says so" { expect part_in(0, [5, 0, 3, 9, 3, 2]) is none }

test "a segment that makes no sense doesn't pass for a whole text" {
  expect part_in(0x40, [5, 0, 3, 9, 3, each(0, 4)]) fails InvalidPart {}
  expect part_in(0x40, [4, 0, 2, 9, 3]) fails InvalidPart {}
  expect part_in(0, "a", parameter(0x020c, [1, 2])) fails InvalidPart {}
  expect part_in(0x40, [5, 8, 3, 9, 3, 2]) fails InvalidPart {}
  expect part_in(0x40, [5, 0, 3, 9]) fails cursor.Error { .. }
}

test "a segment that lacks one or two of its parameters doesn't pass for a whole text" {
  sar = [parameter(0x020c, [1, 2]), parameter(0x020e, [3]), parameter(0x020f, [2])]
  one = each(0..3)
  expect part_in(0, "a", sar[one]) fails InvalidPart {}
  expect part_in(0, "a", sar[one] + sar[(one + 1) % 3]) fails InvalidPart {}
}

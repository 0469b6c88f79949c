test "senders are compared exactly" {
  found = parse(`{"shop": ["SHOP"], "acme": ["BANK", "ACME", "BANK"], "idle-1": []}`)
  expect found.names() == ["acme", "idle-1", "shop"]
  expect found.owner_of(each("BANK", "ACME")) == :customer("acme")
  other = each("bank", "BANK ", "BAN", "", "acme")
  expect found.owner_of(other) == :nobody(other)
}

test "a name has only lowercase ASCII letters, digits and hyphens" {
  name = each("", "Acme", "../acme", "a.b", "a_b", "a b", "é", "acme\n", "(PROMO)")
  expect parse("\{{json.quote(name)}: []}") fails Mistake.bad_name(_)
  expect parse(`{"-": [], "09az": []}`).names() == ["-", "09az"]
}

test "a sender can't have two customers" {
  expect parse(`{"acme": ["BANK"], "shop": ["SHOP", "BANK"]}`) fails Mistake.shared_sender(
    "BANK",
    "acme",
    "shop",
  )
}

test "a file of another shape is refused" {
  source = each(
    "",
    `[]`,
    `{"acme": "BANK"}`,
    `{"acme": null}`,
    `{"acme": [1]}`,
    `{"acme": ["A"], "acme": ["B"]}`,
  )
  expect parse(source) fails json.Error { .. }
}

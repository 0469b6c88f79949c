test "senders are compared exactly" {
  found = parse(`{"shop": ["SHOP"], "acme": ["BANK", "ACME", "BANK"], "idle-1": []}`)
  expect found.names() == ["acme", "idle-1", "shop"]
  expect found.owner_of(each("BANK", "ACME")) == :customer("acme")
  other = each("bank", "BANK ", "BAN", "", "acme")
  expect found.owner_of(other) == :nobody(other)
}

test "a name has only lowercase ASCII letters, digits and hyphens" {
  name = each("", "Acme", "../acme", "a.b", "a_b", "a b", "é", "acme\n", "(PROMO)")
  expect parse("\{{json.quote(name)}: []}") fails Mistake.bad_name(_)
  expect parse(`{"-": [], "09az": []}`).names() == ["-", "09az"]
}

test "a sender can't have two customers" {
  expect parse(`{"acme": ["BANK"], "shop": ["SHOP", "BANK"]}`) fails Mistake.shared_sender(
    "BANK",
    "acme",
    "shop",
  )
}

test "a file of another shape is refused" {
  source = each(
    "",
    `[]`,
    `{"acme": "BANK"}`,
    `{"acme": null}`,
    `{"acme": [1]}`,
    `{"acme": ["A"], "acme": ["B"]}`,
  )
  expect parse(source) fails json.Error { .. }
}

test "a star stands for the rest of a sender, or for nothing" {
  found = parse(`{"acme": ["BANK*", "CAFÉ*"], "shop": ["BAND*", "BA"]}`)
  expect found.owner_of(each("BANK", "BANK-OTP", "BANK*", "BANKÉ", "CAFÉ1")) == :customer("acme")
  expect found.owner_of(each("BANDS", "BA")) == :customer("shop")
  other = each("bank", "BAN", "MYBANK", "", "*", "BANÉ", "CAFÈ")
  expect found.owner_of(other) == :nobody(other)
}

test "an entry can't be just a star" {
  expect parse(`{"acme": ["BANK", "*"]}`) fails Mistake.lone_star("acme")
  expect parse(`{"shop": ["SHOP"], "acme": ["*"]}`) fails Mistake.lone_star("acme")
  expect parse(`{"acme": ["**"]}`).owner_of("*1") == :customer("acme")
}

test "two customers' entries can't fit one sender, whichever comes first" {
  narrow = each("BANK", "BANKSY", "BANK-*", "BANK*1")
  (acme, shop) = (`"acme": ["BANK*"]`, "\"shop\": [{json.quote(narrow)}]")
  source = each("\{{acme}, {shop}}", "\{{shop}, {acme}}")
  expect parse(source) fails Mistake.shared_sender(sender, "acme", "shop") and sender == narrow
}

test "two stars fit some of the senders that one does" {
  expect parse(`{"acme": ["BANK*"], "shop": ["BANK**"]}`) fails Mistake.shared_sender(
    "BANK*",
    "shop",
    "acme",
  )
  expect parse(`{"shop": ["BANK**"], "acme": ["BANK*"]}`) fails Mistake.shared_sender(
    "BANK**",
    "acme",
    "shop",
  )
}

test "a customer's own entries don't hide another's" {
  expect parse(`{"acme": ["B*", "BANK"], "shop": ["BA*"]}`) fails Mistake.shared_sender(
    "BANK",
    "shop",
    "acme",
  )
}

test "the first of several mistakes is given" {
  expect parse(`{"a": ["X"], "B": [], "c": ["X"]}`) fails Mistake.bad_name("B")
  expect parse(`{"a": ["X"], "b": ["X"], "C": ["*"]}`) fails Mistake.shared_sender("X", "a", "b")
}

// These are few, so that entries often overlap. The accent takes two bytes.
table Letter | text: Str {
  plain      | "A"
  accent     | "É"
  star       | "*"
}

type Word = List<Letter> where it.size <= 4
type Entries = List<Word> where it.size <= 3
type Lists = List<Entries> where it.size <= 3

fn spelled(word: [Letter]) -> Text { word.map(letter => letter.text).join("") }

fn model_fits(entry: [Letter], sender: [Letter]) -> Bool {
  if entry is [:star] { return true }
  if entry.is_empty() or sender.is_empty() { return entry.size == sender.size }
  entry[0] == sender[0] and model_fits(entry[1..], sender[1..])
}

fn words_up_to(size: Int) -> List<List<Letter>> {
  var words: List<List<Letter>> = [[]]
  if size == 0 { return words }
  for rest in words_up_to(size - 1) {
    for letter in Letter.all { words.push(rest + [letter]) }
  }

  words
}

// Each customer's name is its position.
fn model_names(lists: Lists, sender: [Letter]) -> List<Text> {
  var names = List<Text>()
  for at, own in lists {
    if own.any(entry => model_fits(entry, sender)) { names.push("{at}") }
  }

  names
}

test "refusals and owners agree with trying every entry on every short sender" (lists: Lists) {
  var file = Map<Text, List<Text>>()
  for at, own in lists { file["{at}"] = own.map(entry => spelled(entry)) }

  source = json.encode(file)
  senders = words_up_to(5)
  has_lone_star = lists.any(own => own.any(entry => entry is [:star]))
  if has_lone_star or senders.any(sender => model_names(lists, sender).size > 1) {
    expect parse(source) fails Mistake.lone_star(_) | Mistake.shared_sender(_, _, _)
    return
  }

  found = parse(source)
  for sender in senders {
    text = spelled(sender)
    expected: Owner = if model_names(lists, sender) is [name] {
      :customer(name)
    } else {
      :nobody(text)
    }

    expect found.owner_of(text) == expected
  }
}

// The customers file, which says whose each sender is.
import json

// A star at the end of an entry stands for the rest of a sender. So every entry fits itself.
spec fn fits(entry: Str, sender: Str) -> Bool {
  if entry.strip_suffix("*") is some(prefix) { sender.starts_with(prefix) } else { sender == entry }
}

pub spec fn any_fits(entries: [Text], sender: Str) -> Bool {
  any entry in entries { fits(entry, sender) }
}

// Finds whose entries fit a sender, without trying each one.
type Owners {
  by_sender: Map<Text, Text> = Map(),
  by_prefix: Map<Text, Text> = Map(),  // The keys are the starred entries, without that star.
  prefix_sizes: Set<Int> = Set(),
}
  claim every prefix, _ in @by_prefix { @prefix_sizes.has(prefix.size) }

// An entry that's added twice keeps its first customer.
fn Owners.add(edit self, entry: Str, name: Str) {
  if entry.strip_suffix("*") is some(prefix) {
    _ = @by_prefix.get_or_insert(prefix, name)
    _ = @prefix_sizes.add(prefix.size)
  } else {
    _ = @by_sender.get_or_insert(entry, name)
  }
}

fn Owners.find(self, sender: Str, other_than: Str? = none) -> Text? {
  if @by_sender.get(sender) is some(name) and name != other_than { return name }
  for size in @prefix_sizes {
    prefix = sender.slice(0, size) else continue
    if @by_prefix.get(prefix) is some(name) and name != other_than { return name }
  }

  none
}

pub type Customers {
  pub readonly senders: Map<Text, List<Text>>,  // This is the file, as it was written.
  owners: Owners,
}

pub type Mistake =
  | bad_name(Text)
  | lone_star(name: Text)
  | shared_sender(sender: Text, first: Text, second: Text)

pub fn Mistake.message(self) -> Text {
  match self {
    :bad_name(name) =>
      "\"{name}\" can't be a customer's name, which has only lowercase letters, digits and hyphens"
    :lone_star(name) => "{name} has an entry that's just \"*\", which would fit every sender"
    :shared_sender(sender, first, second) =>
      "the sender \"{sender}\" belongs to both {first} and {second}"
  }
}

const name_bytes = ascii_set_where(c => c is 'a'..='z' | '0'..='9' | '-')

// Reads a JSON object that has a list of entries under each customer's name.
pub fn parse(source: [u8]) -> Customers {
  senders = json.decode_strict<Map<Text, List<Text>>>(source)
  var owners = Owners {}
  for name, own in senders {
    for entry in own {
      // A lone star is refused in its turn below, and mustn't make the entries before it look
      // shared.
      if entry != "*" { owners.add(entry, name) }
    }
  }

  for name, own in senders {
    if name.is_empty() or not name.bytes.all(c => name_bytes.has(c)) { fail Mistake.bad_name(name) }
    for entry in own {
      if entry == "*" { fail Mistake.lone_star(name) }

      // If any sender fits two entries, then one of those entries fits the other.
      if owners.find(entry, other_than: name) is some(other) {
        fail Mistake.shared_sender(entry, other, name)
      }
    }
  }

  Customers { senders, owners }
}

pub fn Customers.names(self) -> List<Text> { @senders.keys().sorted() }

// Whose texts are counted together.
pub type Owner = customer(name: Text) | nobody(sender: Text)

pub fn Customers.owner_of(self, sender: Str) -> Owner {
  // A sender is a customer's just when one of that customer's entries fits it.
  claim every name, own in @senders { (result == :customer(name)) == any_fits(own, sender) }
  claim match result {
    :customer(name) => @senders.has(name)
    :nobody(unlisted) => unlisted == sender
  }

  if @owners.find(sender) is some(name) { :customer(name) } else { :nobody(sender) }
}
